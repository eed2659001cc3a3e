// Purchases for tests to record.

pub const home: Str = `{"recipient":"Ann Lee","line1":"1 Elm St","city":"Leeds","country":"GB"}`

// Two kits of a camera and two batteries, three films that earned an album, and a strap.
pub fn camera_order(number: Str, customer: Str = "ann") -> Text {
  purchase(
    number,
    customer,
    `"items":[{"key":"camera","sku":"CAM","quantity":2,"unit_price":20000,"tax":3201},`
      + `{"key":"battery","sku":"BAT","quantity":4,"unit_price":500,"tax":160},`
      + `{"key":"film","sku":"FLM","quantity":3,"unit_price":1000,"tax":200},`
      + `{"key":"album","sku":"ALB","quantity":1,"unit_price":0,"gift_for":["film"]},`
      + `{"key":"strap","sku":"STR","quantity":1,"unit_price":1500,"tax":120}],`
      + `"bundles":[{"name":"kit","quantity":2,"items":["camera","battery"]}],`
      + `"discounts":[{"code":"WELCOME","amount":1000},`
      + `{"code":"FILM10","amount":300,"items":["film"]}],`
      + `"payments":[{"reference":"gift-card","amount":5000},{"reference":"visa","amount":43881}]`,
  )
}

// Three mugs that each earned a coaster, and a tea set. Voucher V is only for the mugs.
pub fn mug_order(number: Str, customer: Str = "ann") -> Text {
  purchase(
    number,
    customer,
    `"items":[{"key":"mug","sku":"MUG","quantity":3,"unit_price":1000,"tax":200},`
      + `{"key":"coaster","sku":"CST","quantity":3,"unit_price":0,"gift_for":["mug"]},`
      + `{"key":"pot","sku":"POT","quantity":1,"unit_price":2500},`
      + `{"key":"filter","sku":"FLT","quantity":2,"unit_price":250}],`
      + `"bundles":[{"name":"tea set","quantity":1,"items":["pot","filter"]}],`
      + `"discounts":[{"code":"MUGS","amount":100,"items":["mug"]}],`
      + `"payments":[{"reference":"V","amount":1500,"items":["mug"]},`
      + `{"reference":"C","amount":4600}]`,
  )
}

// Three mugs, a lamp and two towels, with no bundle or gift. Voucher V is only for the mugs.
pub fn lamp_order(number: Str) -> Text {
  purchase(
    number,
    "ann",
    `"items":[{"key":"mug","sku":"MUG","quantity":3,"unit_price":1000,"tax":200},`
      + `{"key":"lamp","sku":"LMP","quantity":1,"unit_price":2500,"tax":500},`
      + `{"key":"towel","sku":"TWL","quantity":2,"unit_price":800}],`
      + `"discounts":[{"code":"MUGS","amount":100,"items":["mug"]}],`
      + `"payments":[{"reference":"V","amount":1500,"items":["mug"]},`
      + `{"reference":"C","amount":6200}]`,
  )
}

// Three mugs and a lamp, with no tax, which card C pays for.
pub fn plain_order(number: Str) -> Text {
  purchase(
    number,
    "ann",
    `"items":[{"key":"mug","sku":"MUG","quantity":3,"unit_price":1000},`
      + `{"key":"lamp","sku":"LMP","quantity":1,"unit_price":2500}],`
      + `"payments":[{"reference":"C","amount":5500}]`,
  )
}

pub fn purchase(number: Str, customer: Str, goods: Str) -> Text {
  "\{\"number\":\"{number}\",\"customer\":\"{customer}\",\"currency\":\"GBP\",\"address\":{home},{goods}}"
}

pub const elsewhere: Str = `{"recipient":"Mo Lee","line1":"9 Oak Rd","city":"York","country":"GB"}`
