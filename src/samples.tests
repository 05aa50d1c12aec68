// Small generated paths, and a slow model, for the tests of several modules.
import ./plan { RiskPath, SafeguardId }

// With so few safeguards, generated paths often share them, cross and repeat.
pub type FewIds = Int where 0 <= it < 5
pub type Row = List<FewIds> where it.size <= 5
pub type Rows = List<Row> where it.size <= 6

pub fn ids_of(row: Row) -> List<SafeguardId> { row.map(id => Size(id)) }

// Each path is named by its position.
pub fn paths_of(rows: [List<SafeguardId>]) -> List<RiskPath> {
  List.filled_by(rows.size, at => RiskPath { name: "{at}", safeguards: rows[at] })
}

// How many safeguards two paths can share while both keep their order, by trying every way.
pub fn most_shared(a: [SafeguardId], b: [SafeguardId]) -> Int {
  if a.is_empty() { return 0 }
  var most = most_shared(a[1..], b)
  for at, id in b {
    if id == a[0] { most = max(most, 1 + most_shared(a[1..], b[at + 1..])) }
  }

  most
}

pub fn shared_by_neighbors(paths: [RiskPath]) -> Int {
  var total = 0
  for at in 1..paths.size {
    total += most_shared(paths[at - 1].safeguards, paths[at].safeguards)
  }

  total
}
