import random
import ./basics { hour_count }

fn many_days(forecast: Forecast) -> List<Weather> {
  var rng = random.new(1), days = List<Weather>()
  for _ in 0..10_000 { days.push(forecast.draw_weather(edit rng)) }
  days
}

test "the forecast's chance of rain is honest" {
  sky = each(Sky.all)
  days = many_days(Forecast { air: :mild, sky, appetite: 100 })
  for hour in 0..hour_count {
    dry = F64(days.count(day => not day.is_raining(hour))) / F64(days.size)
    expect (dry - sky.dry_chance(hour)).abs() < 0.015
  }
}

test "the air is as forecast three days in four, and never two steps off" {
  air = each(Air.all)
  days = many_days(Forecast { air, sky: :clear, appetite: 100 })
  expect 7350 < days.count(day => day.air == air) < 7650
  expect days.all(day => (Int(day.air) - Int(air)).abs() <= 1)
}

test "the appetite is within the forecast's range" (outlook: Outlook, seed: u64) {
  var rng = random.new(seed)
  forecast = outlook.draw_forecast(edit rng)
  expect (forecast.draw_weather(edit rng).appetite - forecast.appetite).abs() <= 20
}

test "rain lasts from its first hour to the end of the day" {
  weather = Weather { air: :mild, rain_from: 3, appetite: 100 }
  expect List.filled_by(hour_count, hour => weather.is_raining(hour))
    == [false, false, false, true, true, true]
}

test "the exact odds of a dry hour are its chance" (sky: Sky, hour: Hour) {
  expect (F64(sky.dry_odds(hour)) / 1e12 - sky.dry_chance(hour)).abs() < 1e-12
}
