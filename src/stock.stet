// The sizes of transformer that can be ordered.
import csv
import ./ratings { Rating, Seasons, kva_text, with_season }

// The kVA that a size is known by, which needn't be its rating in any season.
pub type Nameplate = Rating

pub data Row { size: Nameplate, season_start: Text, kva: Rating }

pub Row is csv.Csv

pub type Stock { pub readonly by_size: Map<Nameplate, Seasons> = Map() }

pub fn Stock.new() -> Stock { Stock {} }

pub fn Stock.add(edit self, row: Row) {
  @by_size[row.size] =
    with_season(@by_size.get(row.size), kva_text(row.size), row.season_start, row.kva)
}
