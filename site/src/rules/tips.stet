// Finds the repeat signs that are probably mistakes. Unlike a warning (warnings.stet), a tip is
// only shown under its song's lines, and isn't counted or printed.
import ./book { Block }
import ./repeats { has_sign, repeats_in }

// These give the positions of lines.
pub type Tip = never_closed(at: Size) | no_segno(at: Size)

pub fn tips_in(blocks: [Block]) -> List<Tip> {
  repeats = repeats_in(blocks)
  var tips = List<Tip>()
  for at, block in blocks {
    if has_sign(block, :repeat) and not repeats.any(it => it.reason == :repeat and it.to == at) {
      tips.push(:never_closed(at))
    }

    if repeats.any(
      it => it.reason == :dal_segno and it.from == at and not has_sign(blocks[it.to], :dal_segno)
    ) {
      tips.push(:no_segno(at))
    }
  }

  tips
}
