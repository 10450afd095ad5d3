// Particular calls, as the caller types them and sees them danced.
import system { FakeDisk }
import ./diagrams
import ./notes
import ./practice { Practice, escape, hint, save, to_facing_lines, undo }

with Fs, Disk, FileInfo, FileControl = FakeDisk.new()

test "square through, flutter wheel and run are danced from home, and listed by name" {
  (line, listed, ended) = each(
    (
      "heads square through 2",
      "heads square through 2",
      ". . . . / D> a< A> b< / d> C< c> B< / . . . .",
    ),
    (
      "heads square through 3",
      "heads square through 3",
      ". C^ c^ . / D> . . b< / d> . . B< / . av Av .",
    ),
    ("heads flutterwheel", "heads flutter wheel", ". cv Av . / D> . . b< / d> . . B< / . C^ a^ ."),
    ("boys run", "boys run", ". C^ cv . / d> . . B> / D< . . b< / . a^ Av ."),
    ("heads sq", "heads square through", ". . . . / D> c< C> b< / d> A< a> B< / . . . ."),
    (
      "heads square thru 4",
      "heads square through",
      ". . . . / D> c< C> b< / d> A< a> B< / . . . .",
    ),
  )

  var practice = Practice.new()
  expect practice.dance(line) == ended
  expect practice.press("").lines().any(row => row.trim() == "1. {listed}")
}

test "at home, lead right and run need the right dancers, and there's no fifth hand" {
  var practice = Practice.new()
  for line in ["lead right", "run", "heads run"] { _ = practice.refuse(line, line) }
  expect practice.press("heads square through 5\r").contains("The dancers don't know that one.")
  expect practice.picture() == diagrams.home
}

test "facing lines can flutter wheel, lead right or wheel and deal, but not veer or swing" {
  var practice = Practice.new()
  _ = practice.press(to_facing_lines)
  for line in ["swing through", "veer left", "circle to a line", "dive through", "ferris wheel"] {
    _ = practice.refuse(line, line)
  }

  (call, ended) = each(
    ("flutter wheel", ". . . . / cv Av bv Bv / D^ d^ C^ a^ / . . . ."),
    ("lead right", ". . . . / c< A> b< B> / D< d> C< a> / . . . ."),
    ("wheel and deal", ". D^ c^ . / . C^ b^ . / . dv Av . / . av Bv ."),
  )

  expect practice.dance(call) == ended
}

test "a figure that callers know by heart comes home, and is saved with its number" {
  var practice = Practice.new()
  expect practice.dance("heads lead right") == ". . . . / D> c< A> b< / d> C< a> B< / . . . ."
  expect practice.dance("circle to a line") == ". C> b< . / . c> B< . / . D> a< . / . d> A< ."
  expect practice.dance("star through, square thru three")
    == ". C^ b^ . / . cv Bv . / . D^ a^ . / . dv Av ."
  expect practice.press("allemande left\rpromenade\r").contains("Everyone's home, in 6 calls!")
  expect practice.press(save).contains("Saved in notes.")
  expect notes.read_lines("notes")[4] == "  4. square through 3"
}

test "after right and left through, the dancers can veer left or dive through" {
  var practice = Practice.new()
  _ = practice.dance("heads square through, right and left through")
  expect practice.dance("veer left") == ". A> B> . / . c> b> . / . d< a< . / . D< C< ."
  _ = practice.press(undo)
  expect practice.dance("dive through") == ". . . . / D> A> a< b< / d> c> C< B< / . . . ."
}

test "waves become two-faced lines, from which the hint is a ferris wheel" {
  var practice = Practice.new()
  expect practice.dance("heads square through, swing through")
    == ". c> b> . / . A< B< . / . D> C> . / . d< a< ."
  expect practice.press("").contains("╭ Waves ─")
  expect practice.dance("boys run") == ". A> B> . / . c> b> . / . d< a< . / . D< C< ."
  expect practice.press("").contains("╭ Two-faced lines ─")
  expect practice.press(hint).contains("Home is 2 calls away. Try ferris wheel,")
  expect practice.dance("ferris wheel") == ". . . . / D> C> c< b< / d> a> A< B< / . . . ."
  _ = practice.press(undo)
  expect practice.dance("wheel and deal") == ". . . . / D> c< C> b< / d> A< a> B< / . . . ."
}

test "left-hand waves can swing through, but have no couples to wheel and deal" {
  var practice = Practice.new()
  expect practice.dance("heads square through, swing through, turn back")
    == ". c< b< . / . A> B> . / . D< C< . / . d> a> ."
  expect practice.refuse("wheel and deal", "wheel and deal").contains("aren't side by side")
  expect practice.dance("swing through") == ". D< C< . / . c> b> . / . d< a< . / . A> B> ."
}

test "couples of one sex can wheel and circle, but not run or make an arch" {
  var practice = Practice.new()
  _ = practice.press("{to_facing_lines}centers half sashay\r")
  expect practice.refuse("boys run", "boys run").contains("[A] and [B] are a pair.")
  expect practice.dance("pass through, wheel and deal")
    == ". Bv Av . / . av dv . / . b^ c^ . / . C^ D^ ."
  _ = practice.dance("centers pass through")
  expect practice.refuse("dive through", "dive through").contains("are both girls.")
  expect practice.dance("circle to a line") == ". . . . / Bv Av cv bv / d^ a^ C^ D^ / . . . ."
}

test "from facing lines two ladies can chain, but not four" {
  var practice = Practice.new()
  _ = practice.press(to_facing_lines)
  expect practice.picture() == ". . . . / cv Dv bv Cv / A^ d^ B^ a^ / . . . ."
  for name in ["four ladies chain", "4 ladies chain"] {
    expect practice.refuse(name, name).contains("The dancers aren't in a square.")
  }

  screen = practice.press("2 ladies chain\r")
  expect screen.contains("open floor") and screen.contains("3. ladies chain")
  expect practice.picture() == ". . . . / dv Dv av Cv / A^ c^ B^ b^ / . . . ."
}

test "in a square two ladies chain is for the heads or the sides, and four isn't" {
  var practice = Practice.new()
  expect practice.refuse("heads four ladies chain", "heads four ladies chain")
    .contains("takes all eight dancers")
  expect practice.refuse("two ladies chain", "two ladies chain")
    .contains("call the heads or the sides")
  expect practice.press("heads 2 girls chain\r").contains("1. heads ladies chain")
  expect practice.picture() == ". av Cv . / D> . . b< / d> . . B< / . A^ c^ ."
}

test "four ladies chain across the square and back, and are saved under the plain name" {
  var practice = Practice.new()
  expect practice.press("4\r").contains("The dancers don't know that one.")
  expect practice.picture() == diagrams.home
  _ = practice.press(escape)
  _ = practice.press("4 ladies chain\r")
  expect practice.picture() == ". av Cv . / D> . . d< / b> . . B< / . A^ c^ ."
  expect practice.press("all four ladies chain\r").contains("Everyone's home, in 2 calls!")
  expect practice.press(save).contains("1. ladies chain  2. ladies chain")
  expect notes.read_lines("notes")
    == ["From home, in 2 calls:", "  1. ladies chain", "  2. ladies chain"]
}

test "dancers in waves can trade, but not as partners" {
  var practice = Practice.new()
  _ = practice.press("{to_facing_lines}boys turn back\r")
  expect practice.picture() == ". . . . / cv D^ bv C^ / Av d^ Bv a^ / . . . ."
  for line in ["partner trade", "part"] {
    expect practice.refuse(line, "partner trade").contains("aren't side by side, facing the same")
  }

  _ = practice.press("trade\r")
  expect practice.picture() == ". . . . / Dv c^ Cv b^ / dv A^ av B^ / . . . ."
}

test "the couples in a line can partner trade, but not its two ends" {
  var practice = Practice.new()
  _ = practice.press(to_facing_lines)
  expect practice.refuse("ends partner trade", "ends partner trade").contains("aren't side by side")
  expect practice.press("partner trade\r").contains("3. trade")
  expect practice.picture() == ". . . . / D^ c^ C^ b^ / dv Av av Bv / . . . ."
}

test "the heads slide through from home, however it's spelled, but not everyone" {
  var practice = Practice.new()
  expect practice.refuse("slide through", "slide through").contains("would collide")
  line = each("heads slide through", "heads slide thru", "heads sl")
  expect practice.dance(line) == ". . . . / D> A> a< b< / d> c> C< B< / . . . ."
  expect practice.press("").lines().any(row => row.trim() == "1. heads slide through")
}

test "a figure with a slide through comes home, and is saved with it" {
  var practice = Practice.new()
  _ = practice.dance("heads square through, dosado, swing through, boys run, bend the line")
  expect practice.dance("right and left through, flutter wheel")
    == ". . . . / dv Av av Bv / D^ c^ C^ b^ / . . . ."
  expect practice.dance("slide through") == ". . . . / D> c< C> b< / d> A< a> B< / . . . ."
  expect practice.press("allemande left\rpromenade\r").contains("Everyone's home, in 10 calls!")
  expect practice.press(save).contains("Saved in notes.")
  expect notes.read_lines("notes")[8] == "  8. slide through"
}

test "boys who face boys can slide through, but not star through" {
  var practice = Practice.new()
  expect practice.dance("heads half sashay, heads square through")
    == ". . . . / D> C< c> b< / d> a< A> B< / . . . ."
  expect practice.refuse("star through", "star through").contains("It takes a boy facing a girl")
  expect practice.dance("slide through") == ". . . . / C^ Dv bv c^ / av d^ B^ Av / . . . ."
  _ = practice.press(undo)
  expect practice.dance("boys slide through") == ". . . . / C^ Dv c> b< / d> a< B^ Av / . . . ."
}

test "nobody slides through unless they face another who was called" {
  var practice = Practice.new()
  reason = "isn't face to face with anyone who was called."
  _ = practice.dance("heads square through")
  expect practice.refuse("boys slide through", "boys slide through").contains(reason)
  _ = practice.dance("star through, pass through")
  expect practice.press("").contains("╭ Lines facing out ─")
  expect practice.refuse("slide through", "slide through").contains(reason)
}

test "the hint is a slide through, where that's the shortest way" {
  var practice = Practice.new()
  expect practice.dance("ladies chain, heads lead right, ladies chain, centers half sashay")
    == ". . . . / D> C< d> c< / a> b< A> B< / . . . ."
  expect practice.press(hint).contains("Home is 3 calls away. Try slide through,")
  expect practice.dance("slide through") == ". . . . / C^ Dv cv d^ / bv a^ B^ Av / . . . ."
}

test "the caller is told when a slide through would leave no way home" {
  var practice = Practice.new()
  _ = practice.dance("half sashay, heads star through, circle to a line, centers square through")
  expect practice.dance("centers trade") == ". C> B< . / . bv av . / . c^ d^ . / . D> A< ."
  expect practice.verdict("sl") == "Not for everyone. Ready: centers, ends, boys, girls"
  _ = practice.press(escape)
  expect practice.refuse("slide through", "slide through")
    .contains("facing opposite ways, and no calls in the list lead home from there.")
  expect practice.press(hint).contains("calls away. Try ")
  _ = practice.dance("centers slide through")
  expect practice.verdict("ends slide through") == "Nobody is positioned for it."
}
