// The contracts that scenes enter. In each, a minute beyond the allowed hours costs one euro.
import json { Json }

pub data Cargo is Json { goods: Text, loaded_kg: Int }

// A scene has two terminals.
pub type Place = veghel | lieshout
pub data Delivery { receiver: Text, place: Place, lines: List<Cargo> }

pub data Contract {
  reference: Text = "26-01",
  barge: Text = "Vertrouwen",
  loaded_at: Text = "2026-11-01T08:00:00Z",
  allowed_hours: Int = 0,
  has_nights: Bool = false,  // from 18:00 to 06:00
  notice_hours: Int? = none,
  rest_day: Text? = none,
  holiday: Text? = none,
  rain_counts: Bool = false,
  deliveries: List<Delivery>,
}

fn mill(kg: Int) -> Delivery {
  Delivery { receiver: "mill", place: :veghel, lines: [Cargo { goods: "wheat", loaded_kg: kg }] }
}

fn brewery(kg: Int) -> Delivery {
  Delivery {
    receiver: "brewery",
    place: :lieshout,
    lines: [Cargo { goods: "barley", loaded_kg: kg }],
  }
}

// Every minute counts, and is charged.
pub const plain = Contract { deliveries: [mill(1_000)] }
pub const plain_pair = Contract { deliveries: [mill(1_000), brewery(1_000)] }

// Nights are free. The mill alone has 1 allowed hour, and each of the pair has 4.
pub const with_nights = Contract { allowed_hours: 1, has_nights: true, deliveries: [mill(500_000)] }

pub const pair_with_nights = Contract {
  allowed_hours: 8,
  has_nights: true,
  deliveries: [mill(500_000), brewery(500_000)],
}

// This has every kind of term, and is loaded in February 2027. It allows 6 hours for the mill's 600
// tonnes, and 4 for the brewery's 400. Each of its names begins with `name`.
pub fn with_all_terms(name: Str = "ann") -> Contract {
  rye = Cargo { goods: "rye", loaded_kg: 100_000 }
  Contract {
    reference: "{name} 27-01",
    barge: "{name} barge",
    loaded_at: "2027-02-15T08:00:00Z",
    allowed_hours: 10,
    has_nights: true,
    notice_hours: 1,
    rest_day: "sunday",
    holiday: "2027-02-23",
    deliveries: [
      Delivery { receiver: "{name} mill", place: :veghel, lines: mill(500_000).lines + [rye] },
      Delivery { ..brewery(400_000), receiver: "{name} brewery" },
    ],
  }
}

pub fn Contract.named(self, reference: Str, barge: Str = "Vertrouwen") -> Contract {
  Contract { ..self, reference, barge }
}

pub fn Contract.at_one_terminal(self) -> Contract {
  Contract { ..self, deliveries: @deliveries.map(it => Delivery { ..it, place: :veghel }) }
}

data SentDelivery is Json { receiver: Text, terminal_id: Int, lines: List<Cargo> }

// The body of `POST /voyages`, given the ids of the two terminals.
pub fn Contract.body(self, veghel: Int, lieshout: Int) -> Text {
  var terms = json.object()
    .put("allowed_hours", @allowed_hours)
    .put("hourly_rate_cents", 6_000)
    .put("rain_counts", @rain_counts)
    .raw("night", if @has_nights { `{"from":"18:00","to":"06:00"}` } else { "null" })
  if @notice_hours is some(hours) { terms = terms.put("notice_hours", hours) }
  if @rest_day is some(day) { terms = terms.put("rest_days", [day]) }
  if @holiday is some(day) { terms = terms.put("holidays", [day]) }

  deliveries = @deliveries.map(it => SentDelivery {
    receiver: it.receiver,
    terminal_id: if it.place == :veghel { veghel } else { lieshout },
    lines: it.lines,
  })

  json.object()
    .put("reference", @reference)
    .put("barge", @barge)
    .put("loaded_at", @loaded_at)
    .object("terms", terms)
    .put("deliveries", deliveries)
    .finish()
}
