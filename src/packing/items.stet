// The things that a family packs, and how far those that it owns will go.
import json { Json }
import ./names { Key, Name }
import ./quantity { Kind }

pub const max_count = 100_000

pub type Count = Int where 0 <= it <= max_count

// `owned` counts those that anyone can use, and `owned_by` those that are one person's, such as
// boots in their size. A bag can take a whole `category`.
pub data Item is Json {
  name: Name,
  kind: Kind,
  category: Key? = none,
  owned: Count = 0,
  owned_by: Map<Key, Count> = Map(),
}

// How many someone needs, and how many they have of their own.
pub data Demand { needed: Count, own: Count }

// Where they come from.
pub data Supply is Json { own: Int, from_household: Int, missing: Int }

// Everyone uses their own first. The household's go to the earlier demands.
pub fn share_out(demands: [Demand], household: Count) -> List<Supply> {
  claim result.size == demands.size
  claim every i in 0..demands.size { is_supply_for(result[i], demands[i]) }

  // Nothing is handed out twice, and nobody goes without while some are left.
  claim result.sum(supply => supply.from_household) <= household
  claim if result.any(supply => supply.missing > 0) {
    result.sum(supply => supply.from_household) == household
  }

  var supplies = List<Supply>(), left = Int(household)
  for demand in demands {
    own = min(demand.needed, demand.own)
    from_household = min(demand.needed - own, left)
    left -= from_household
    supplies.push(Supply { own, from_household, missing: demand.needed - own - from_household })
  }

  supplies
}

spec fn is_supply_for(supply: Supply, demand: Demand) -> Bool {
  supply.own + supply.from_household + supply.missing == demand.needed
    and 0 <= supply.own <= demand.own
    and supply.from_household >= 0
    and supply.missing >= 0
    and (supply.own == demand.own or supply.own == demand.needed)
}
