// Prints a survey as tables of exact seconds.
//
// `-o` knows a result by its lines. If you add or change one, give own_output.stet its new form,
// and keep the old one.
import unicode
import ./compass
import ./listing { ListedEra }
import ./rose { Rose }
import ./sectors
import ./speeds
import ./survey { Survey }

pub fn text(survey: Survey) -> Text {
  settings = survey.settings
  vanes = survey.listed.eras.map(era => vane_line(era, survey))
  var report = """
    Period: {survey.describe_times(survey.start, survey.end)}
    {vanes.join("\n")}
    Calm: below {speeds.format(settings.calm_below)} {settings.unit.symbol}

    """
  for reason in survey.exclusions() {
    report.add("Excluded for {reason.label}: {survey.excluded_for(reason)} s\n")
  }

  for jam in survey.listed.jams {
    report.add(
      "Jammed at {compass.describe(jam.bearing)}: {survey.describe_times(jam.start, jam.end)}\n"
    )
  }

  for skip in survey.listed.skips {
    report.add("Skipped: {survey.describe_times(skip.start, skip.end)}, {skip.reason}\n")
  }

  for (title, rose) in survey.titled_roses() { report.add(section(title, rose, survey)) }
  report
}

fn vane_line(era: ListedEra, survey: Survey) -> Text {
  line = "Vane: {era.mounting.describe()}"
  if survey.settings.history is none { return line }
  "{line}: {survey.describe_times(era.start, era.end)}"
}

fn section(title: Str, rose: Rose, survey: Survey) -> Text {
  account = "{rose.petal_time()} s of petals + {rose.calm} s calm + {rose.excluded} s excluded"
  heading = "\n{title}: {rose.total()} s = {account}\n"
  if rose.petal_time() == 0 { return heading }

  mean = rose.mean_bearing.map(compass.describe) else "none, as the winds cancel out"
  "{heading}Mean direction: {mean}\n{petal_table(rose, survey)}"
}

fn petal_table(rose: Rose, survey: Survey) -> Text {
  var rows: List<List<Text>> = [["From"] + survey.bins.classes.labels() + ["Total"]]
  for sector, petal in rose.petals() {
    degrees = compass.to_degrees(sectors.center(sector, survey.bins.sectors))
    rows.push(["{degrees.to_fixed(1)}°"] + (petal + [petal.sum()]).map(seconds => "{seconds}"))
  }

  unicode.format_table(rows, List.filled(rows[0].size, unicode.Align.right))
}
