// What a seller is shown of their own ads and allowance.
import json { Json }
import ./ad { Category }
import ./ledger { free_slots, Ledger }

pub data CategoryAllowance { category: Category, limit: Int, used: Int, slots_end_at: List<Moment> }
pub data AllowanceView { categories: List<CategoryAllowance> }
pub AllowanceView is Json

pub fn allowance(ledger: Ledger, now: Moment) -> AllowanceView {
  var categories = List<CategoryAllowance>()
  for category in Category.all {
    categories.push(CategoryAllowance {
      category,
      limit: free_slots,
      used: ledger.slots_used(category, now),
      slots_end_at: ledger.slot_ends(category, now),
    })
  }

  AllowanceView { categories }
}
