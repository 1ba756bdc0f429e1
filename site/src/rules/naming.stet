// A much shortened version of the way that geologists name an igneous rock.
import ./minerals { Mineral }

// `chart` has each mineral's whole percent of the slide, in the order of `Mineral.all`. Shares are
// compared by multiplying, so that nothing more is rounded.
pub fn rock_name(chart: [Int]) -> Text {
  olivine = chart[Int(Mineral.olivine)]
  augite = chart[Int(Mineral.augite)]
  quartz = chart[Int(Mineral.quartz)]
  plagioclase = chart[Int(Mineral.plagioclase)]
  feldspar = plagioclase + chart[Int(Mineral.microcline)]
  light = feldspar + quartz
  total = chart.sum()

  if total < 50 { return "volcanic glass" }
  if quartz * 100 >= total * 90 { return "quartzolite" }
  if olivine * 100 >= total * 40 and light * 100 < total * 10 { return "peridotite" }
  if feldspar * 100 < total * 10 { return "a rock of {two_commonest(chart)}" }
  if quartz * 100 > light * 60 { return "quartz-rich granitoid" }
  if quartz * 100 >= light * 20 {
    if plagioclase * 100 < feldspar * 65 { return "granite" }
    return if plagioclase * 100 < feldspar * 90 { "granodiorite" } else { "tonalite" }
  }

  if plagioclase * 100 < feldspar * 35 { return "syenite" }
  if plagioclase * 100 < feldspar * 65 { return "monzonite" }
  if (olivine + augite) * 100 >= total * 30 { "gabbro" } else { "diorite" }
}

// The sort is stable, so ties keep the chart's order.
fn two_commonest(chart: [Int]) -> Text {
  var present = Mineral.all.filter(mineral => chart[Int(mineral)] > 0)
  present.sort_by(mineral => -chart[Int(mineral)])
  present.truncate(2)
  present.map(mineral => mineral.name).join(" and ")
}
