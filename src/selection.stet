// Chooses the rows that are shown with --at-least.
import ./tables { Row }

// `others` has the rows that are left out, to be shown as one so that the gains still add up. It's
// empty if their gains cancel.
pub data Selection { kept: List<Row>, others: List<Row> }

pub spec fn must_show(row: Row, least_ms: Int) -> Bool {
  row.gain >= least_ms or row.gain <= -least_ms or row.is_uncertain
}

pub fn choose(rows: [Row], least_ms: Int) -> Selection {
  claim identical(result.kept, rows.filter(row => must_show(row, least_ms)))
  claim result.kept.sum(row => row.gain) + result.others.sum(row => row.gain)
    == rows.sum(row => row.gain)
  claim if least_ms == 0 { identical(result.kept, rows) and result.others.is_empty() }

  prove every n in 0..=rows.size {
    rows[..n].filter(row => stays(row, least_ms)).sum(row => row.gain)
        + rows[..n].filter(row => not stays(row, least_ms)).sum(row => row.gain)
      == rows[..n].sum(row => row.gain)
  }

  left_out = rows.filter(row => not stays(row, least_ms))
  Selection {
    kept: rows.filter(row => stays(row, least_ms)),
    others: if left_out.sum(row => row.gain) == 0 { [] } else { left_out },
  }
}

// An uncertain row always stays, or nothing would mark its missing readings.
fn stays(row: Row, least_ms: Int) -> Bool { row.gain.abs() >= least_ms or row.is_uncertain }
