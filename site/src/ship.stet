// The ship that was lost at each site. They're all invented.
import ./seabed { SiteNumber }

const names: List<Text> = [
  "Santa Marisol", "Golden Plover", "Estrella del Sur", "Vrouw Aleida", "Belle Hirondelle",

  "São Telmo", "Merry Tern",
]

pub fn name(site: SiteNumber) -> Text { names[(site - 1) % names.size] }

pub fn year_lost(site: SiteNumber) -> Int { 1610 + site * 73 % 150 }
