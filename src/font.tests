import ./figures { Bounds }
import ./raster { Vertex }
import ./region { Grid }
import ./sketches { covers }

const alphabet = "ABCDEFGHIJKLMNOPQRSTUVWXYZ0123456789.-+/"

test "every glyph is different, and stays in its box" {
  expect Set.of(alphabet.char_list().map(character => Text(strokes_of(character) else ""))).size
    == 40
  for character in alphabet.chars {
    box = Bounds.of(loops("{character}", 7.0, 0.01).flat_map(ring => copy ring))
    expect box.low.x > -2.501 and box.high.x < 2.501 and box.low.y > -3.501 and box.high.y < 3.501
  }
}

test "text is centered, and as high as was asked" {
  box = Bounds.of(loops("H H", 14.0, 0.01).flat_map(ring => copy ring))
  expect [box.low.x, box.high.x, box.low.y, box.high.y].map(n => n.to_fixed(3))
    == ["-18.000", "18.000", "-7.000", "7.000"]
}

// Draws each character on 10 by 14 pixels, side by side.
fn specimen(characters: Str) -> Text {
  faces = characters.char_list().map(character => {
    rings = loops("{character}", 14.0, 0.01).map(ring => ring.map(point => {
      Vertex { x: in_subpixels(5.0 + point.x), y: in_subpixels(7.0 - point.y) }
    }))

    raster.fill(rings, Grid { width: 10, height: 14 })
  })

  List
    .filled_by(14, y => {
      faces
        .map(face => {
          List.filled_by(10, x => if covers(face, x, y) { "#" } else { "." }).join("")
        })
        .join(" ")
    })
    .join("\n")
}

fn in_subpixels(pixels: F64) -> Int {
  (pixels * F64(raster.subpixels)).round().to_int() else panic("a glyph is small")
}

// If a glyph changes, read its new picture before you put it here.
test "each glyph looks like its character" {
  expect specimen("01234567") == """
    ..######.. ....##.... ..######.. ..######.. ......##.. ########## ....####.. ##########
    .########. ...###.... .########. .########. .....###.. ########## ...#####.. ##########
    ###....### ..####.... ###....### ###....### .....###.. ##........ ..###..... .......##.
    ##......## ..####.... ##......## ##......## ....####.. ##........ .###...... .......##.
    ##......## ....##.... ........## ........## ...#####.. ########.. ###....... ......##..
    ##......## ....##.... .......### .......### ..###.##.. #########. ##........ ......##..
    ##..##..## ....##.... ......###. ....#####. ..##..##.. .......### ########.. .....##...
    ##..##..## ....##.... .....###.. ....#####. .##...##.. ........## #########. .....##...
    ##......## ....##.... ....###... .......### ########## ........## ##.....### ....##....
    ##......## ....##.... ...###.... ........## ########## ........## ##......## ....##....
    ##......## ....##.... ..###..... ##......## ......##.. ##......## ##......## ...##.....
    ###....### ....##.... .###...... ###....### ......##.. ###....### ###....### ...##.....
    .########. ..######.. ########## .########. ......##.. .########. .########. ..##......
    ..######.. ..######.. ########## ..######.. ......##.. ..######.. ..######.. ..##......
    """

  expect specimen("89.-+/AB") == """
    ..######.. ..######.. .......... .......... .......... ........## ....##.... ########..
    .########. .########. .......... .......... .......... .......### ...####... #########.
    ###....### ###....### .......... .......... ....##.... .......##. ..######.. ##.....###
    ##......## ##......## .......... .......... ....##.... ......###. .###..###. ##......##
    ##......## ##......## .......... .......... ....##.... .....###.. ###....### ##......##
    ###....### ###.....## .......... .......... ....##.... .....##... ##......## ##.....###
    .########. .######### .......... ..######.. ########## ....###... ##......## #########.
    .########. ..######## .......... ..######.. ########## ...###.... ##......## #########.
    ###....### ........## .......... .......... ....##.... ...##..... ########## ##.....###
    ##......## .......### .......... .......... ....##.... ..###..... ########## ##......##
    ##......## ......###. .......... .......... ....##.... .###...... ##......## ##......##
    ###....### .....###.. .......... .......... ....##.... .##....... ##......## ##.....###
    .########. ..#####... ....##.... .......... .......... ###....... ##......## #########.
    ..######.. ..####.... ....##.... .......... .......... ##........ ##......## ########..
    """

  expect specimen("CDEFGHIJ") == """
    ..######.. ######.... ########## ########## ..######.. ##......## ..######.. ........##
    .########. #######... ########## ########## .########. ##......## ..######.. ........##
    ###....### ##...###.. ##........ ##........ ###....### ##......## ....##.... ........##
    ##......## ##....###. ##........ ##........ ##......## ##......## ....##.... ........##
    ##........ ##.....### ##........ ##........ ##........ ##......## ....##.... ........##
    ##........ ##......## ##........ ##........ ##........ ##......## ....##.... ........##
    ##........ ##......## ########.. ########.. ##..###### ########## ....##.... ........##
    ##........ ##......## ########.. ########.. ##..###### ########## ....##.... ........##
    ##........ ##......## ##........ ##........ ##......## ##......## ....##.... ........##
    ##........ ##.....### ##........ ##........ ##......## ##......## ....##.... ........##
    ##......## ##....###. ##........ ##........ ##......## ##......## ....##.... ##......##
    ###....### ##...###.. ##........ ##........ ###....### ##......## ....##.... ###....###
    .########. #######... ########## ##........ .########. ##......## ..######.. .########.
    ..######.. ######.... ########## ##........ ..######.. ##......## ..######.. ..######..
    """

  expect specimen("KLMNOPQR") == """
    ##......## ##........ ##......## ##......## ..######.. ########.. ..######.. ########..
    ##.....### ##........ ###....### ###.....## .########. #########. .########. #########.
    ##....###. ##........ ###....### ###.....## ###....### ##.....### ###....### ##.....###
    ##...###.. ##........ ####..#### ####....## ##......## ##......## ##......## ##......##
    ##..###... ##........ ########## #####...## ##......## ##......## ##......## ##......##
    ##.###.... ##........ ##.####.## ##.##...## ##......## ##.....### ##......## ##.....###
    #####..... ##........ ##.####.## ##.###..## ##......## #########. ##......## #########.
    #####..... ##........ ##..##..## ##..###.## ##......## ########.. ##......## ########..
    ##.###.... ##........ ##......## ##...##.## ##......## ##........ ##..##..## ##...##...
    ##..###... ##........ ##......## ##...##### ##......## ##........ ##..###### ##...###..
    ##...###.. ##........ ##......## ##....#### ##......## ##........ ##...####. ##....###.
    ##....###. ##........ ##......## ##.....### ###....### ##........ ###..####. ##.....##.
    ##.....### ########## ##......## ##.....### .########. ##........ .######### ##.....###
    ##......## ########## ##......## ##......## ..######.. ##........ ..####..## ##......##
    """

  expect specimen("STUVWXYZ") == """
    ..######.. ########## ##......## ##......## ##......## ##......## ##......## ##########
    .########. ########## ##......## ##......## ##......## ###....### ###....### ##########
    ###....### ....##.... ##......## ###....### ##......## .##....##. .##....##. .......##.
    ##......## ....##.... ##......## .##....##. ##......## .###..###. .###..###. ......###.
    ##........ ....##.... ##......## .##....##. ##......## ..######.. ..######.. .....###..
    ###....... ....##.... ##......## .###..###. ##......## ...####... ...####... .....##...
    .#######.. ....##.... ##......## ..##..##.. ##..##..## ...####... ...####... ....###...
    ..#######. ....##.... ##......## ..##..##.. ##.####.## ...####... ....##.... ...###....
    .......### ....##.... ##......## ..######.. ##.####.## ...####... ....##.... ...##.....
    ........## ....##.... ##......## ...####... ########## ..######.. ....##.... ..###.....
    ##......## ....##.... ##......## ...####... ####..#### .###..###. ....##.... .###......
    ###....### ....##.... ###....### ...####... ###....### .##....##. ....##.... .##.......
    .########. ....##.... .########. ....##.... ###....### ###....### ....##.... ##########
    ..######.. ....##.... ..######.. ....##.... ##......## ##......## ....##.... ##########
    """
}

test "characters run from left to right, and a space leaves room for one" {
  left_edges = loops(".- .", 7.0, 0.01).map(ring => Bounds.of(ring).low.x.to_fixed(2))

  // A stroke is a disc at each end, and then a bar between them.
  expect left_edges.chunks(3).map(stroke => copy stroke[0]) == ["-10.25", "-4.75", "9.25"]
}
