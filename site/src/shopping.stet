// The feathers to buy for a design.
import csv
import ./design { Design }
import ./dye { Dye }
import ./fan { Rib, ribs_of }
import ./feather { Kind }

// What a supplier sells. `length` is in centimeters.
pub data Article { dye: Dye, kind: Kind, length: Int }
pub data Row { article: Article, count: Int }

pub fn rows_to_buy(design: Design) -> List<Row> {
  spec ribs = ribs_of(design)
  spec fans = design.arrangement().fans

  // The list counts exactly the ribs in the fan, times the number of fans.
  claim result.sum(row => row.count) == fans * ribs.size
  claim every article: Article {
    count_in(result, article) == fans * ribs_sold_as(ribs, article)
  }

  var rows = tally(ribs_of(design), design.arrangement().fans)
  rows.sort_by(row => (-row.article.length, row.article.dye.label, row.article.kind.label))
  rows
}

spec fn count_in(rows: [Row], article: Article) -> Int {
  rows.sum(row => if row.article == article { row.count } else { 0 })
}

spec fn ribs_sold_as(ribs: [Rib], article: Article) -> Int {
  ribs.count(
    rib => (rib.feather.dye, rib.feather.kind(), rib.length)
      == (article.dye, article.kind, article.length)
  )
}

fn tally(ribs: [Rib], fans: Int) -> List<Row> {
  claim result.sum(row => row.count) == fans * ribs.size
  claim every article: Article {
    count_in(result, article) == fans * ribs_sold_as(ribs, article)
  }

  var rows = List<Row>()
  for rib in ribs {
    article = Article { dye: rib.feather.dye, kind: rib.feather.kind(), length: rib.length }
    match rows.find_where(row => row.article == article) {
      some(i) => rows[i].count += fans
      none => rows.push(Row { article, count: fans })
    }
  }

  rows
}

// No cell holds anything that a person typed, so none can be taken for a formula.
pub fn csv_of(rows: [Row]) -> Text {
  var writer = csv.Writer.for_programs(',')
  writer.write_row(["Count", "Dye", "Kind", "Length (cm)"])
  for row in rows {
    Article { dye, kind, length } = row.article
    writer.write_row(["{row.count}", dye.label, kind.label, "{length}"])
  }

  writer.take_text()
}
