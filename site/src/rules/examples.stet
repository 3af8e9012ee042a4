// A train for each feel, for the player who wants to hear one without hunting for it.
import ./patterns { Feel }
import ./route
import ./setup { Setup }
import ./stock { Car }
import ./track { Track }
import ./train { Train }

pub table example(feel: Feel) -> Setup {
  :straight   => made_up(:prairie, [:tanker])
  :shuffle    => made_up(:prairie, [:boxcar])
  :gallop     => made_up(:prairie, [:logs, :boxcar])
  :march      => made_up(:prairie, [])
  :waltz      => made_up(:summit, [:ore])
  :heartbeat  => made_up(:prairie, [:coach])
  :triplets   => made_up(:prairie, [:boxcar, :hopper])
  :jig        => made_up(:prairie, [:hopper, :caboose])
  :swing      => made_up(:prairie, [:boxcar, :tanker])
  :polka      => made_up(:coast, [:caboose, :hopper])
  :charleston => made_up(:coast, [])
  :cha_cha    => made_up(:coast, [:caboose, :caboose])
  :tresillo   => made_up(:coast, [:boxcar])
  :cinquillo  => made_up(:coast, [:hopper])
  :habanera   => made_up(:prairie, [:boxcar, :logs, :boxcar])
  :clave      => made_up(:coast, [:boxcar, :boxcar, :ore])
}

// From the middle of the train, no note of the pattern is faint.
fn made_up(track: Track, cars: List<Car>) -> Setup {
  train = Train { cars }
  Setup(train, route.plain(track), train.length() / 2)
}
