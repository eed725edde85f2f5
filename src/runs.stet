// Packs row numbers into runs, so that a total reads C5:C9 and not C5,C6,C7,C8,C9.

// The rows from `first` to `last`, including both.
pub data Run { first: Size, last: Size }

pub fn runs_of(rows: [Size]) -> List<Run> {
  require every i in 1..rows.size { rows[i - 1] < rows[i] }

  // The runs cover the given rows, and no others.
  claim every row in rows { result.any(run => run.first <= row <= run.last) }
  claim every run in result {
    run.first <= run.last and every row in run.first..=run.last { rows.has(row) }
  }

  // There's a gap between any two, so no row is covered twice and fewer runs wouldn't do.
  claim every i in 1..result.size { result[i - 1].last + 1 < result[i].first }

  var runs = List<Run>()
  for at, row in rows {
    invariant if at == 0 {
      runs.is_empty()
    } else {
      runs.size > 0 and runs[runs.size - 1].last == rows[at - 1]
    }

    invariant every run in runs {
      run.first <= run.last and every covered in run.first..=run.last { rows.has(covered) }
    }

    if runs.size > 0 and runs[runs.size - 1].last + 1 == row {
      runs[runs.size - 1].last = row
    } else {
      runs.push(Run { first: row, last: row })
    }
  }

  runs
}

test "neighboring rows join up" {
  expect runs_of([]).is_empty()
  expect runs_of([3, 4, 5, 7, 9, 10]).map(run => (run.first, run.last)) == [(3, 5), (7, 7), (9, 10)]
}
