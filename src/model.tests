// A slow, plain answer to "which shops can be solved for?", which shares no code with the broker.
// A shop is exposed if being told its figure would add nothing to what the totals say.

pub fn exposed_shops(groups: [List<Size>], shop_count: Size) -> List<Size> {
  var exposed = List<Size>()
  for shop in 0..shop_count {
    var with_shop = copy groups
    with_shop.push([shop])
    if rank(with_shop, shop_count) == rank(groups, shop_count) { exposed.push(shop) }
  }

  exposed
}

pub fn is_safe(groups: [List<Size>], shop_count: Size) -> Bool {
  exposed_shops(groups, shop_count).is_empty()
}

// Returns the shops that a matched line is summed over, given each round's sums so far.
pub fn first_safe_try(
  panel: List<Size>,
  sums: [List<Size>],
  earlier_sums: [List<Size>],
  shop_count: Size,
) -> List<Size>? {
  var shops = copy panel
  for _ in 0..3 {
    if is_safe(sums + [shops], shop_count) and is_safe(earlier_sums + [shops], shop_count) {
      return shops
    }

    if shops.size <= 2 { return none }
    last_enrolled = shops.max()
    shops.retain(shop => shop != last_enrolled)
  }

  none
}

// Schoolbook elimination, whose numbers only stay small for a few shops.
fn rank(groups: [List<Size>], shop_count: Size) -> Int {
  var rows =
    groups.map(group => List.filled_by(shop_count, shop => if group.has(shop) { 1 } else { 0 }))
  var found = 0
  for column in 0..shop_count {
    at = rows.find_where(row => row[column] != 0) else continue
    pivot = rows.remove(at)
    found += 1
    for edit row in rows {
      factor = row[column]
      var common = 0
      for i in 0..shop_count {
        row[i] = row[i] * pivot[column] - pivot[i] * factor
        common = common.gcd(row[i])
      }

      if common > 1 { row = row.map(number => number / common) }
    }
  }

  found
}

// Groups of eight shops, as bits. No more than seven can be both safe and independent, so longer
// lists would only be slower.
pub type Masks = List<u8> where it.size <= 40

// Returns the shops whose bits are set.
pub fn shops_in(bits: Int) -> List<Size> {
  var shops = List<Size>()
  for shop in 0..16 {
    if (bits >> shop) & 1 == 1 { shops.push(shop) }
  }

  shops
}
