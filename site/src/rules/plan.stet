// Everything that's saved: the run, its forecast, and the deals that are being compared.
import json { Json }
import ./deal { Terms }
import ./forecast { Forecast }
import ./run { Name, Run }

// There's a colour for each id, and more lines than this would crowd the chart.
pub const max_deals = 6
pub type DealId = Int where 0 <= it < max_deals

pub data Deal { key id: DealId, name: Name, terms: Terms }

pub type Deals = List<Deal>
  where it.size >= 1 and every i in 0..it.size {
    every j in 0..i { it[i].id != it[j].id }
  }

pub data Plan { run: Run, forecast: Forecast, deals: Deals }
pub Plan is Json
