# Free Listing Limits

An HTTP service that meters free classified ads by category. SPEC.md has the brief.
