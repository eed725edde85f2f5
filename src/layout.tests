import ./inference { read_model }
import ./refusals { refusal }
import ./samples { small_with }
import ./shapes { Point }

test "each role has its sheet, and months or else grades run across" {
  model = read_model(small_with("x = opening * hires\ny = 2 * sum(salary, grade)"))
  layout = Layout.new(model)
  point = Point { department: 3, grade: 1, month: 2 }  // Data, Senior, 2027-03
  cells = List.filled_by(6, variable => layout.cell(model, Entry { variable, point }).full_name())
  expect cells
    == ["Inputs!D6", "Inputs!D11", "Inputs!E15", "Results!E9", "Results!C17", "Workings!C5"]
}

fn laid_out(source: Str) -> Layout { Layout.new(read_model(source)) }

test "a block has to fit on its sheet" {
  expect refusal(laid_out, "months 2000-01 .. 3365-02\nx = previous(x, 0)") == "accepted"
  expect refusal(laid_out, "months 2000-01 .. 3365-03\nx = previous(x, 0)")
    == "2:1: `x` goes past a sheet's last column"

  (teams, grades) = (List.filled_by(1024, i => "d{i}"), List.filled_by(1024, i => "g{i}"))
  source = """
    departments {teams.join(", ")}
    grades {grades.join(", ")}
    months 2027-01 .. 2027-01
    input a[department] = 1
    x = previous(below(a, 0), 0)
    """
  expect refusal(laid_out, source) == "5:1: `x` goes past a sheet's last row"
}

fn one_input(teams: Size, grades: Size, last_month: Str) -> Text {
  """
    departments {List.filled_by(teams, i => "d{i}").join(", ")}
    grades {List.filled_by(grades, i => "g{i}").join(", ")}
    months 2000-01 .. {last_month}
    input x[department, grade, month] = 0
    """
}

test "a block may end on a sheet's last row" {
  expect refusal(laid_out, one_input(1022, 1026, "2000-01")) == "accepted"
}

test "all the blocks together have to fit in a file" {
  too_large = "takes the workbook over 4 GiB, which is too large for its format"
  expect refusal(laid_out, one_input(1000, 1000, "2012-09")) == "accepted"
  expect refusal(laid_out, one_input(1000, 1000, "2012-10")) == "4:7: `x` {too_large}"
  expect refusal(laid_out, one_input(1000, 1000, "2006-05") + "\ny = x") == "5:1: `y` {too_large}"
}
