{
  "begin": ["CORNER CAFE"],
  "end": ["Thank you"],
  "header": ["Receipt {number} {time}"],
  "reprint": ["{*}REPRINT{*}"],
  "practice": ["{*}TRAINING{*}"],
  "ignore": ["---{*}"],
  "item": ["{quantity} x {name} {amount}", "{name} {amount}"],
  "wrap_after": ["  {name}"],
  "extra": ["+ {name} {amount}", "+ {name}"],
  "discount": ["Coupon {item} {amount}"],
  "void": ["VOID {name} {amount}"],
  "tax": ["Tax{*} {amount}"],
  "total": ["TOTAL {amount}"]
}
