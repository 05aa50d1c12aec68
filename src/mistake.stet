// Why a plan is refused.

pub data Mistake { line_number: Int?, message: Text }

pub fn Mistake.describe(self) -> Text {
  if @line_number is some(number) { "line {number}: {@message}" } else { @message }
}
