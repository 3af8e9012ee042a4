// Where the train is in the tune, as it's heard.
import ../rules/bar { Bar }
import ../rules/tune
import ./depot
import ./driver

// The last whole foot that the pictures show the nose to have reached.
pub live nose = driver.place.floor().to_int() else panic("no ride is that long")

live spot = tune.playing_at(depot.route, @nose)

// The bar that's playing, and how many feet of it have been played.
pub live index = @spot.index
pub live playing = depot.bars[@index]
pub live played = F64(@spot.feet) + driver.place - F64(@nose)

pub live written = Bar { track: @playing.track, downbeat: @playing.downbeat.foot }
