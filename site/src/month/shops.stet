// The made-up shops of the sample months.
import ../engine/purchase { Category, Price, Purchase, Time }
import ../engine/shop { Place, Shop }

pub const mexico = Place.abroad("MX")
pub const portugal = Place.abroad("PT")
pub const japan = Place.abroad("JP")

pub type Trade = snacks | groceries | dining | fuel | digital | goods | luxury | gift_cards

pub table SampleShop | label: Str          | trade: Trade | place: Place {
  early_bird         | "Early Bird Coffee" | :snacks      | :home
  crumb              | "Crumb Bakery"      | :snacks      | :home
  corner_news        | "Corner News"       | :snacks      | :home
  juice_stop         | "Juice Stop"        | :snacks      | :home
  orchard_stall      | "Orchard Stall"     | :snacks      | :home
  greenway           | "Greenway Market"   | :groceries   | :home
  pantry_plus        | "Pantry Plus"       | :groceries   | :home
  basket_drop        | "BasketDrop"        | :groceries   | :online
  noodle_house       | "Noodle House"      | :dining      | :home
  marlows            | "Marlow's Diner"    | :dining      | :home
  dish_dash          | "DishDash"          | :dining      | :online
  northline          | "Northline Fuel"    | :fuel        | :home
  tune_box           | "TuneBox"           | :digital     | :online
  pixel_arcade       | "Pixel Arcade"      | :digital     | :online
  cloud_locker       | "CloudLocker"       | :digital     | :online
  page_turner        | "PageTurner Books"  | :digital     | :online
  tip_jar            | "TipJar"            | :digital     | :online
  hatch              | "Hatch Hardware"    | :goods       | :home
  thread             | "Thread & Co."      | :goods       | :home
  summit             | "Summit Sports"     | :goods       | :home
  parcelly           | "Parcelly"          | :goods       | :online
  volt               | "Volt Electronics"  | :luxury      | :home
  aurum              | "Aurum Jewelers"    | :luxury      | :home
  gadget_barn        | "GadgetBarn"        | :luxury      | :online
  lens_loft          | "LensLoft Cameras"  | :luxury      | :online
  watch_vault        | "WatchVault"        | :luxury      | :online
  gift_now           | "GiftNow Cards"     | :gift_cards  | :online
  voucher_hub        | "VoucherHub"        | :gift_cards  | :online
  la_ceiba           | "Taquería La Ceiba" | :dining      | mexico
  mercado_sol        | "Mercado del Sol"   | :goods       | mexico
  plata_fina         | "Plata Fina"        | :luxury      | mexico
  tasca_azul         | "Tasca Azul"        | :dining      | portugal
  loja_do_rio        | "Loja do Rio"       | :goods       | portugal
  ouro_velho         | "Ouro Velho"        | :luxury      | portugal
  ramen_kaze         | "Ramen Kaze"        | :dining      | japan
  sakura_store       | "Sakura Store"      | :goods       | japan
  denki_town         | "Denki Town"        | :luxury      | japan
}

table category_of(trade: Trade) -> Category {
  :gift_cards => :gift_cards
  :luxury     => :luxury
  else        => :other
}

pub fn SampleShop.sell(self, at: Time, cents: Price) -> Purchase {
  Purchase { at, cents, shop: Shop { name: @label, place: @place }, category: category_of(@trade) }
}
