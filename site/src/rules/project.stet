// The tests, branches and build machines of an imaginary online shop.

pub table Test   | area: Str {
  login          | "auth"
  refresh_token  | "auth"
  reset_password | "auth"
  add_item       | "cart"
  merge_guest    | "cart"
  totals         | "cart"
  apply_coupon   | "checkout"
  pay_by_card    | "checkout"
  refund         | "checkout"
  sales_tax      | "checkout"
  migrations     | "db"
  row_locks      | "db"
  digest         | "email"
  receipt        | "email"
  thumbnails     | "media"
  upload         | "media"
  cancel         | "orders"
  export_csv     | "orders"
  reserve_stock  | "orders"
  autocomplete   | "search"
  facets         | "search"
  reindex        | "search"
  labels         | "shipping"
  rates          | "shipping"
  date_picker    | "ui"
  drag_and_drop  | "ui"
}

pub fn Test.label(self) -> Text { "{@area}/{@name}" }

pub table Branch | label: Str {
  main           | "main"
  release        | "release"
  one_click      | "feat/one-click"
  new_search     | "feat/new-search"
  upgrades       | "chore/upgrades"
}

pub type Machine = atlas | birch | comet | delta | ember
