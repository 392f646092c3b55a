// The text that the tool prints.
import unicode
import ./coverage { Coverage }
import ./grid { Cell }
import ./link { Class }
import ./masts { Advice, Mast }
import ./survey { Hop, Survey }

pub fn full_text(survey: Survey, coverage: Coverage, hops: [Hop], advice: [Advice]) -> Text {
  var sections: List<Text> = [terrain_summary(survey) + coverage_summary(survey, coverage)]
  if not survey.sites.is_empty() { sections.push(site_table(survey)) }
  if not hops.is_empty() { sections.push(link_table(survey, hops)) }
  if not advice.is_empty() { sections.push(mast_table(advice)) }
  sections.join("\n")
}

pub proof fn masts_only_add_to_the_report(
  survey: Survey,
  coverage: Coverage,
  hops: [Hop],
  advice: [Advice],
) {
  claim if full_text(survey, coverage, hops, advice) returns advised
      and full_text(survey, coverage, hops, []) returns plain {
    advised.starts_with(plain)
  }
}

fn terrain_summary(survey: Survey) -> Text {
  ground = survey.terrain
  summit = ground.summit()
  size = "{ground.grid.width} x {ground.grid.height} cells of {ground.cell_size} m"
  "Terrain: {size}, highest at {cell_text(summit)} ({meters(ground.height(summit))})\n"
}

fn coverage_summary(survey: Survey, coverage: Coverage) -> Text {
  var classes: List<Class> = [:clear, :partial, :blocked]
  if survey.terrain.has_holes() { classes.push(:unknown) }
  shares = classes.map(class => {
    share = F64(coverage.classes.count(each => each == class)) / F64(coverage.classes.size)
    "{(share * 100.0).to_fixed(1)}% {class.title}"
  })

  "Coverage at {survey.receiver_height} m above the ground: {shares.join(", ")}\n"
}

fn site_table(survey: Survey) -> Text {
  var rows: List<List<Text>> = [["#", "Site", "Role", "Cell", "Ground", "Antenna"]]
  for index, site in survey.sites {
    cell = site.antenna.cell
    ground = meters(survey.terrain.height(cell))
    antenna = meters(site.antenna.height)
    rows.push(["{index + 1}", site.name, site.role.name, cell_text(cell), ground, antenna])
  }

  unicode.format_table(rows, [:right, :left, :left, :left, :right, :right])
}

fn link_table(survey: Survey, hops: [Hop]) -> Text {
  var rows: List<List<Text>> = [
    ["From", "To", "Length", "Class", "Worst cell", "At", "Gap", "Zone", "Clearance"],
  ]
  for hop in hops { rows.push(link_row(hop)) }

  radio = survey.radio
  "Links at {radio.frequency} MHz, which need {radio.required}% of the first Fresnel zone:\n"
    + unicode.format_table(rows, [
      :left,
      :left,
      :right,
      :left,
      :left,
      :right,
      :right,
      :right,
      :right,
    ])
}

fn link_row(hop: Hop) -> List<Text> {
  var row: List<Text> = [hop.from.name, hop.to.name, kilometers(hop.length), hop.class.title]
  if hop.class == :unknown { return row }

  if hop.worst is some(worst) {
    row.extend([
      cell_text(worst.cell),
      kilometers(worst.distance),
      meters(worst.gap),
      meters(worst.zone_radius),
      clearance_text(worst.clearance),
    ])
  } else {
    row.push("none")
  }

  row
}

fn mast_table(advice: [Advice]) -> Text {
  var rows: List<List<Text>> = [["From", "To", "From's antenna", "To's antenna"]]
  for row in advice {
    rows.push([row.from.name, row.to.name, mast_text(row.from_mast), mast_text(row.to_mast)])
  }

  "Heights for a clear link, raising one end only:\n"
    + unicode.format_table(rows, [:left, :left, :right, :right])
}

fn mast_text(mast: Mast) -> Text {
  match mast {
    :height(tenths) => meters(masts.to_meters(tenths))
    :hopeless => "none"
    :unknown => "unknown"
  }
}

fn cell_text(cell: Cell) -> Text { "{cell.x},{cell.y}" }
fn meters(length: F64) -> Text { "{length.to_fixed(1)} m" }
fn kilometers(length: F64) -> Text { "{(length / 1000.0).to_fixed(2)} km" }

// This rounds down, so that a link that just misses 60% isn't shown as having it.
fn clearance_text(percent: F64) -> Text { "{((percent * 10.0).floor() / 10.0).to_fixed(1)}%" }

expect clearance_text(59.99) == "59.9%"
expect clearance_text(60.0) == "60.0%"
expect clearance_text(-0.01) == "-0.1%"
