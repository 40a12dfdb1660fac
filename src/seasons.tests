import ./helpers { zone_named }

// The hours that fall in each season.
fn hours_between(start: Str, end: Str, zone_name: Str) -> List<Int> {
  span = Span { start: seconds_at(start), end: seconds_at(end), condition: :calm }
  parts = split([span], zone_named(zone_name))
  parts.map(part => part.sum(piece => piece.seconds()) / 3600)
}

fn seconds_at(text: Str) -> Int { (time.parse(text) else panic("that's a time")).seconds() }

test "a leap year is cut into its seasons" {
  expect hours_between("2024-01-01T00:00:00Z", "2025-01-01T00:00:00Z", "UTC")
    == [91 * 24, 92 * 24, 92 * 24, 91 * 24]
}

test "a season begins at the station's midnight" {
  expect hours_between("2025-11-30T12:00:00Z", "2025-12-01T01:00:00Z", "UTC") == [1, 0, 0, 12]
  expect hours_between("2025-11-30T12:00:00Z", "2025-12-01T01:00:00Z", "Asia/Tokyo")
    == [10, 0, 0, 3]
}

test "the longest period that can be read" {
  zone_name = each("Pacific/Kiritimati", "America/Adak")
  expect hours_between("0001-01-01T00:00:00Z", "9998-12-31T23:59:59Z", zone_name)
    .all(hours => hours > 21_000_000)
}
