// The small charity that most tests use.
import json
import ./config { Config }

pub const config_text = `
  {
    "shops": { "north": { "space": 10 }, "south": { "space": 10 }, "west": { "space": 4 } },
    "categories": { "books": {}, "coats": { "size": 3 }, "rings": { "appraise": true } },
    "cage_size": 4,
    "cage_wait_minutes": 5,
    "chances": 2
  }
  `

pub fn three_shops() -> Config {
  json.try_decode<Config>(config_text) else panic("it's valid")
}

pub const monday = Moment.epoch() + 20_822 * 24h + 9h
