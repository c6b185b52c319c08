// Well-known cuts to start from. The lengths here are in millimetres.
import ./cut { Cut, Fade, FadeStart, Neckline, Styling }
import ./length { Lengths, notch_at }

pub table Haircut | top: F64 | sides: F64 | styling: Styling | fade: Fade | start: F64
    | neckline: Neckline {
  buzz           | 6.0   | 4.5  | :forward    | :off   | 0.0 | :square
  high_and_tight | 13.0  | 3.0  | :forward    | :high  | 0.0 | :natural
  crew           | 25.0  | 10.0 | :lifted     | :low   | 1.5 | :natural
  crop           | 35.0  | 6.0  | :forward    | :mid   | 0.0 | :natural
  side_part      | 55.0  | 13.0 | :parted     | :taper | 3.0 | :square
  scissor_cut    | 60.0  | 25.0 | :parted     | :off   | 0.0 | :round
  quiff          | 60.0  | 6.0  | :lifted     | :mid   | 0.5 | :natural
  undercut       | 90.0  | 3.0  | :swept_back | :high  | 0.5 | :natural
  slick_back     | 120.0 | 35.0 | :swept_back | :off   | 0.0 | :natural
}

pub fn Haircut.applied_to(self, cut: Cut) -> Cut {
  // Picking a style never loses the beard or the services that have been chosen.
  claim result.lengths.beard == cut.lengths.beard and result.beard_shape == cut.beard_shape
  claim result.services == cut.services

  Cut {
    ..cut,
    lengths: Lengths { ..cut.lengths, top: notch_at(@top), sides: notch_at(@sides) },
    styling: @styling,
    fade: @fade,
    fade_start: FadeStart(notch_at(@start)),
    neckline: @neckline,
  }
}
