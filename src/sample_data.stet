// A made-up harvest. The waits are invented, and aren't any country's real ones. Each date is a
// number of days before today, and blocks, products and markets are positions in their lists.
import ./records { Days, Name }

pub const markets: List<Name> = ["Japan", "China", "EU", "South Korea", "Taiwan", "USA"]

// Each product has a wait for each market.
pub const products: List<(Name, List<Days?>)> = [
  ("Copper hydroxide", [14, 7, 21, 14, 14, 7]),
  ("Mineral oil", [7, 7, 3, 14, 7, 0]),
  ("Bacillus thuringiensis", [0, 0, 0, 3, 0, 0]),
  ("Spirotetramat", [60, 45, 90, 60, 75, 45]),
  ("Pyrethrum", [7, 3, 10, 7, none, 3]),
]

// Each grower has one orchard.
pub const orchards: List<(Name, Name)> = [
  ("Riverbend", "Aroha Tipene"),
  ("Kaimai View", "Gurpreet Sandhu"),
  ("Pukeko Flat", "Tom Whitaker"),
]

pub fn address_of(grower: Str) -> Text { "{grower.cut(' ').0.lower_ascii()}@orchard.example" }

pub fn is_growers_address(email: Str) -> Bool {
  orchards.any(((_, grower)) => address_of(grower) == email)
}

// Each orchard has these blocks, so block 4 is Kaimai View's B2.
pub const blocks: List<(Name, Name)> = [("A1", "Gold3"), ("B2", "Hayward"), ("C3", "Red19")]

// A block, a product and a date.
pub const sprays: List<(Size, Size, Size)> = [
  (0, 3, 120), (0, 0, 48), (0, 1, 30), (1, 3, 70), (1, 2, 12), (2, 0, 40), (2, 0, 4),
  (3, 3, 115), (3, 1, 26), (4, 0, 35), (4, 1, 9), (5, 3, 110), (6, 0, 44), (6, 2, 20),
  (7, 4, 8), (8, 3, 105), (8, 1, 1),
]

pub const late_spray: (Size, Size, Size) = (3, 0, 17)

// A market, whether it has shipped, and each picking's block and date.
pub const pallets: List<(Size, Bool, List<(Size, Size)>)> = [
  (0, true, [(0, 10)]),
  (2, true, [(0, 10), (5, 9)]),
  (1, true, [(2, 9)]),
  (0, true, [(3, 8)]),
  (5, true, [(3, 8), (6, 8)]),
  (3, false, [(2, 6)]),
  (2, false, [(0, 6), (3, 5)]),
  (0, false, [(5, 5), (6, 5)]),
  (1, false, [(3, 4)]),
  (2, false, [(8, 3)]),
  (0, false, [(1, 3)]),
  (3, false, [(4, 2), (1, 2)]),
  (4, false, [(7, 1)]),
  (5, false, [(7, 1), (4, 1)]),
]
