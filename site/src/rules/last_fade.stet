// What today's hair still has of the fade that he was given last time.
import json { Json }
import ./cut { Fade }
import ./length { Notch }

// The edge is its shortest part. From there it rises to the length of the sides.
pub data LastFade { height: Fade, edge: Notch } where height != :off
pub LastFade is Json

// A fade whose edge is as long as the sides counts as no fade.
pub fn showing(last_fade: LastFade?, sides: Notch) -> LastFade? {
  last = try last_fade
  if last.edge < sides { last } else { none }
}
