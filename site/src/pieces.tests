import ./weaves

test "a saved panel is only read if it's a piece of cloth that can be drawn" (
  order: List<u8>,
  place: u8,
) {
  rows = each(`[]`, `["SVRT"]`, `["SVRT","UEVH","TkFQ"]`, `["SVRT","UEVH","REFNUA=="]`)
  strips = json.encode(order.map(strip => Int(strip) % min(order.size, 8)))
  text =
    `{"motto":"VEVB","hints":0,` + "\"rows\":{rows},\"order\":{strips},\"motto_place\":{place % 4}}"
  panel = json.try_decode<Panel>(text) else return
  expect panel.order.all(strip => strip < weaves.for_panel(0).size)
  expect panel.rows.all(row => row.size == panel.order.size)
  expect panel.rows.map(row => row[panel.motto_place]) == panel.motto
}
