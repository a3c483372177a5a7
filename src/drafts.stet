// The drafts that blow a small porter about. Their speeds are in millimeters a tick.
import ./body { Body }
import ./geometry { Rect }
import ./hotel

// A porter feels more of a draft the further he is below this height.
const steady_height = 900

const gust_ticks = 80

pub data Wind { across: Int = 0, up: Int = 0 }

pub table Draft | area: Rect {
  vent          | Rect(8200, 9600, 0, 2500)
  duct          | Rect(0, 17_500, hotel.duct_floor, hotel.roof)
  boiler        | Rect(3000, 9000, hotel.cellar_floor, hotel.cellar_ceiling)
}

pub fn Draft.wind(self, tick: Size) -> Wind {
  match self {
    :vent => Wind { up: 350 }
    :duct => Wind { across: -260 }
    :boiler => Wind { across: if tick % gust_ticks < gust_ticks / 2 { 170 } else { -170 } }
  }
}

pub fn felt_by(body: Body, tick: Size) -> Wind {
  claim if body.height >= 900 { result.across == 0 and result.up == 0 }

  // A tiny porter is pushed the way that a draft blows, and nobody is pushed outside one.
  claim every draft: Draft {
    if body.height <= 600 and draft.area.has(body.x, body.y) {
      result != Wind {}
        and result.across.sign() == draft.wind(tick).across.sign()
        and result.up.sign() == draft.wind(tick).up.sign()
    }
  }

  claim result == Wind {} or any draft: Draft { draft.area.has(body.x, body.y) }

  exposure = max(steady_height - body.height, 0)
  draft = Draft.all.first_where(each => each.area.has(body.x, body.y)) else return Wind {}
  wind = draft.wind(tick)
  Wind { across: wind.across * exposure / steady_height, up: wind.up * exposure / steady_height }
}
