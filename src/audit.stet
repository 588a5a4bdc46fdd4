// Shows a plain replay of one case, sample by sample, so that anyone can check a verdict.
import unicode
import ./allowance { VariantFlights }
import ./figures
import ./model { Case, Model }
import ./record { Record, degrees_per_radian }
import ./replay { Flight, Verdict, advice_if_undecided }
import ./seconds
import ./vector { Axis }

pub fn text(model: Model, case: Case, record: Record) -> Text {
  verdict = replay.replay(model, case, record)

  var rows: List<List<Text>> = [["line", "time (s)"]]
  for axis in Axis.all { rows[0].extend(["{axis.name} measured", "predicted"]) }
  if model.is_uncertain() { rows[0].push("allowance") }

  var flight = Flight(model), others = VariantFlights(model)
  for sample in record.samples[..verdict.samples_used(record)] {
    motion = flight.predict(model, case, sample.time)
    predicted = motion.rate.scaled(degrees_per_radian)
    var row: List<Text> = ["{sample.line}", seconds.show(sample.time)]
    for axis in Axis.all {
      tolerance = record.tolerance.along(axis)
      row.push(sample.reading(axis).map(rate => figures.rate(rate, tolerance)) else "-")
      row.push(figures.rate(predicted.along(axis), tolerance))
    }

    if model.is_uncertain() {
      allowance = others.allowance(model, case, sample.time, motion)
      row.push(figures.allowance(allowance.size, record.tolerance))
    }

    rows.push(row)
  }

  table = unicode.format_table(rows, List.filled(rows[0].size, unicode.Align.right))
  "{table}\n{conclusion(verdict, record)}\n"
}

fn conclusion(verdict: Verdict, record: Record) -> Text {
  match verdict {
    :fits => "It survives: no reading contradicts it."
    :undecided(_) =>
      "It's undecided: the integrator's own error could be what decides it.\n{advice_if_undecided}"
    :ruled_out(cited) => {
      sample = record.samples[cited.sample]
      tolerance = record.tolerance.along(cited.axis)
      miss = figures.rate((cited.measured(record) - cited.predicted).abs(), tolerance)
      place = "line {sample.line}, at {seconds.show(sample.time)} s"
      "It's ruled out by {place}, where it misses {cited.axis.name} by {miss} deg/s."
    }
  }
}
