// The places, firms and people that the office deals with. They're all invented.
import ../rules/tolerances { Cents }

// The warehouses send receipts, and Purchasing sends orders.
pub table Site | label: Str {
  reno         | "Reno"
  tacoma       | "Tacoma"
  joliet       | "Joliet"
  savannah     | "Savannah"
  laredo       | "Laredo"
  purchasing   | "Purchasing"
}

pub const warehouses: List<Site> = [:reno, :tacoma, :joliet, :savannah, :laredo]

pub table Clerk | label: Str | full_name: Str    | calls_a_day: Size {
  amara         | "Amara"    | "Amara Okafor"    | 2
  ben           | "Ben"      | "Ben Castillo"    | 2
  chloe         | "Chloe"    | "Chloe Lindqvist" | 1
}

// A supplier takes `discount` percent off an invoice that clears within `days` of its arrival.
pub table Supplier | label: Str            | discount: Int | days: Int {
  alder            | "Alder Packaging"     | 2             | 8
  brightline       | "Brightline Electric" | 2             | 10
  corvus           | "Corvus Fasteners"    | 3             | 8
  dunmore          | "Dunmore Chemical"    | 1             | 10
  eastgate         | "Eastgate Safety"     | 2             | 12
  ferris           | "Ferris Hydraulics"   | 3             | 10
}

pub table Product | label: Str            | supplier: Supplier | price: Cents {
  cartons         | "Double-wall cartons" | :alder             | 340
  wrap            | "Stretch wrap"        | :alder             | 1860
  pallets         | "Pine pallets"        | :alder             | 1425
  cable           | "Cable reels"         | :brightline        | 4200
  tubes           | "LED tubes"           | :brightline        | 890
  breakers        | "Circuit breakers"    | :brightline        | 2350
  bolts           | "Hex bolts, boxed"    | :corvus            | 1240
  anchors         | "Wedge anchors"       | :corvus            | 560
  rods            | "Threaded rod"        | :corvus            | 980
  degreaser       | "Degreaser"           | :dunmore           | 2780
  epoxy           | "Epoxy kits"          | :dunmore           | 3650
  coolant         | "Cutting fluid"       | :dunmore           | 1920
  gloves          | "Work gloves"         | :eastgate          | 620
  helmets         | "Hard hats"           | :eastgate          | 1740
  vests           | "Safety vests"        | :eastgate          | 850
  hoses           | "Pressure hoses"      | :ferris            | 3120
  seals           | "Seal kits"           | :ferris            | 1480
  couplers        | "Quick couplers"      | :ferris            | 2260
}
