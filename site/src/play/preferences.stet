// The player's choices, which the browser remembers.
import json { Json }
import storage

data Preferences { shows_forecast: Bool = true, has_sound: Bool = true }
Preferences is Json

live saved = storage.slot("eddies-preferences", Preferences {})

pub live shows_forecast = @saved.value.shows_forecast
pub live has_sound = @saved.value.has_sound

pub fn toggle_forecast() {
  @saved.change(it => it.shows_forecast = not it.shows_forecast)
}

pub fn toggle_sound() { @saved.change(it => it.has_sound = not it.has_sound) }
