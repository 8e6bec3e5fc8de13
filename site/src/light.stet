// The bedroom's light, and whose hands it shows.
import ./home
import ./play
import ./rules/family { Id }

type Setting = off | on_walker | on_chosen

var setting = Setting.off

pub live is_on = @setting != :off
pub live animal = if @setting == :on_walker { play.walker } else { home.chosen else play.walker }

pub fn turn_off() { @setting = :off }
pub fn shine_on_walker() { @setting = :on_walker }
pub fn shine_on_chosen() { @setting = :on_chosen }

pub fn look_at(id: Id) {
  home.choose(id)
  shine_on_chosen()
}
