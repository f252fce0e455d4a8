// A report's power and time, as the lists and the dialogs show them.
import ../../share/outage { Power }
import ./words

pub view WhatWasSeen(power: Power, at: Moment) {
  <strong>"Power {power.name}"</strong> " · {words.when(at)}"
}
