// Builds sample firmware the way that real firmware overgrows: each pattern piece was added by
// pasting in the same few snippets with new measurements.
//
// The firmware reads a size as a percentage, and then the numbers of the pieces to cut, up to a 0.
// It cuts them side by side along the fabric.
import random
import ./builder { Builder }
import ./instructions { Instruction }

// Each style adds about two kilobytes, so this many come close to filling the address space.
pub type Styles = Int where 1 <= it <= 30

pub const default_styles: Styles = 6

// The memory cells. x and y are the blade's position, from the corner of the current piece.
const size_cell: u8 = 0
const x_cell: u8 = 1
const y_cell: u8 = 2
const wear_cell: u8 = 3

const pieces_per_sharpening = 4
const curve_segments = 8

type Piece = bodice | sleeve | skirt | trouser_leg | collar | pocket

// Each style has one of each piece. They're numbered from 1.
pub fn piece_count(styles: Styles) -> Int { styles * Piece.all.size }

pub fn firmware(seed: u64, styles: Styles) -> List<Instruction> {
  var rng = random.new(seed), b = Builder()
  finish = b.label()
  advance = b.label()

  b.ops([:input])
  b.store(size_cell)
  next_job = b.here()
  b.ops([:input, :dup])
  b.go(:jump_if_zero, finish)
  for index in 0..piece_count(styles) {
    b.ops([:dup])
    b.push(index + 1)
    b.ops([:equal])
    b.when((edit then) => {
      then.ops([:drop])
      width = cut_piece(edit then, Piece.all[index % Piece.all.size], edit rng)
      push_graded(edit then, width + 40)
      then.go(:call, advance)
      then.go(:jump, next_job)
    })
  }

  b.ops([:drop])  // There's no piece with that number.
  b.go(:jump, next_job)
  b.place(finish)
  b.ops([:drop, :halt])
  b.place(advance)
  advance_routine(edit b)
  b.finish()
}

// The one subroutine that somebody did write. It pops a distance and moves that far along the
// fabric, and every few pieces it strops the blade on the way.
fn advance_routine(edit b: Builder) {
  b.ops([:stash])
  b.load(wear_cell)
  b.push(1)
  b.ops([:add, :dup])
  b.store(wear_cell)
  b.push(pieces_per_sharpening)
  b.ops([:equal])
  b.when((edit then) => {
    then.repeat(3, (edit body) => {
      nudge(edit body, 0, -30)
      nudge(edit body, 0, 30)
    })

    then.push(0)
    then.store(wear_cell)
  })

  b.ops([:unstash])
  b.push(0)
  b.ops([:move, :ret])
}

// Cuts a piece counterclockwise from its bottom left corner, ends there, and returns its width.
fn cut_piece(edit b: Builder, piece: Piece, edit rng: random.Rng) -> Int {
  b.ops([:lower])
  match piece {
    :bodice => bodice(edit b, rng.between(220, 290), rng.between(400, 480))
    :sleeve => sleeve(edit b, rng.between(300, 380), rng.between(200, 480))
    :skirt => skirt(edit b, rng.between(340, 460), rng.between(450, 700))
    :trouser_leg => trouser_leg(edit b, rng.between(320, 380), rng.between(560, 760))
    :collar => collar(edit b, rng.between(360, 440), rng.between(60, 90))
    :pocket => pocket(edit b, rng.between(130, 180), rng.between(140, 200))
  }
}

fn bodice(edit b: Builder, width: Int, height: Int) -> Int {
  edge(edit b, width / 2, 0)
  dart(edit b, 12, height / 4)
  edge(edit b, width / 2 - 24, 0)
  notched_edge(edit b, 0, height / 2)
  curve(edit b, -48, height * 2 / 5, -3, -3)
  notched_edge(edit b, 128 - width, 40)
  curve(edit b, -80, -80, 1, -1)
  close(edit b)
  buttonholes(edit b, 5, height / 7)
  width
}

fn sleeve(edit b: Builder, width: Int, length: Int) -> Int {
  notched_edge(edit b, width - 40, 0)
  notched_edge(edit b, 40, length)
  curve(edit b, -width / 2, 120, 2, 2)
  notch(edit b, 0, -8)
  curve(edit b, -width / 2, -120, -2, 2)
  notched_edge(edit b, 0, -length / 2)
  close(edit b)
  width
}

fn skirt(edit b: Builder, width: Int, length: Int) -> Int {
  curve(edit b, width, 32, 0, -1)
  notched_edge(edit b, -width / 5, length - 160)
  curve(edit b, -64, 144, 1, 0)
  for _ in 0..2 {
    edge(edit b, -width / 7, -4)
    dart(edit b, -10, -length / 6)
  }

  edge(edit b, 104 + width * 2 / 7 - width * 4 / 5, -8)
  close(edit b)
  width
}

fn trouser_leg(edit b: Builder, width: Int, inseam: Int) -> Int {
  edge(edit b, width - 120, 0)
  notched_edge(edit b, 30, inseam / 2)
  curve(edit b, 88, inseam / 2, -1, 0)
  curve(edit b, -80, 240, -2, -3)
  edge(edit b, -width / 3, 0)
  dart(edit b, -10, -90)
  edge(edit b, 62 - width * 2 / 3, 0)
  notched_edge(edit b, 0, -240)
  close(edit b)
  width
}

fn collar(edit b: Builder, width: Int, height: Int) -> Int {
  curve(edit b, width / 2, 24, 0, 1)
  notch(edit b, 0, 8)
  curve(edit b, width / 2, -24, 0, 1)
  edge(edit b, -16, height)
  curve(edit b, 32 - width, 0, 0, 2)
  close(edit b)
  buttonholes(edit b, 1, height / 2)
  width
}

fn pocket(edit b: Builder, width: Int, height: Int) -> Int {
  edge(edit b, width - 40, 0)
  curve(edit b, 40, 40, 1, -1)
  notched_edge(edit b, 0, height - 40)
  notched_edge(edit b, -width, 0)
  close(edit b)
  width
}

fn push_graded(edit b: Builder, millimeters: Int) {
  b.push(millimeters)
  b.load(size_cell)
  b.ops([:percent])
}

// Pops a move and makes it, and keeps track of where the blade is.
fn tracked_move(edit b: Builder) {
  b.ops([:over])
  b.load(x_cell)
  b.ops([:add])
  b.store(x_cell)
  b.ops([:dup])
  b.load(y_cell)
  b.ops([:add])
  b.store(y_cell)
  b.ops([:move])
}

// A move that's the same in every size, and that the caller undoes.
fn nudge(edit b: Builder, dx: Int, dy: Int) {
  b.push(dx)
  b.push(dy)
  b.ops([:move])
}

fn edge(edit b: Builder, dx: Int, dy: Int) {
  push_graded(edit b, dx)
  push_graded(edit b, dy)
  tracked_move(edit b)
}

fn notch(edit b: Builder, dx: Int, dy: Int) {
  nudge(edit b, dx, dy)
  nudge(edit b, -dx, -dy)
}

// An edge with a snip at its middle, which points into the piece.
fn notched_edge(edit b: Builder, dx: Int, dy: Int) {
  edge(edit b, dx / 2, dy / 2)
  if dx.abs() > dy.abs() {
    notch(edit b, 0, 8 * dx.sign())
  } else {
    notch(edit b, -8 * dy.sign(), 0)
  }

  edge(edit b, dx - dx / 2, dy - dy / 2)
}

fn dart(edit b: Builder, half_width: Int, depth: Int) {
  edge(edit b, half_width, depth)
  edge(edit b, half_width, -depth)
}

// A parabola, as short straight cuts that lean toward the bend at first and away from it later.
fn curve(edit b: Builder, dx: Int, dy: Int, bend_x: Int, bend_y: Int) {
  b.repeat(curve_segments, (edit body) => {
    for (distance, bend) in [(dx, bend_x), (dy, bend_y)] {
      body.push(distance / curve_segments)
      if bend != 0 {
        body.ops([:peek, :dup, :add])
        body.push(curve_segments + 1)
        body.ops([:subtract])
        body.push(bend)
        body.ops([:multiply, :add])
      }

      body.load(size_cell)
      body.ops([:percent])
    }

    tracked_move(edit body)
  })
}

fn return_to_corner(edit b: Builder) {
  for cell in [x_cell, y_cell] {
    b.load(cell)
    b.ops([:negate])
  }

  tracked_move(edit b)
}

// Cuts back to the corner, so that the outline closes however the grading was rounded.
fn close(edit b: Builder) {
  return_to_corner(edit b)
  b.ops([:raise])
}

// A column of slits near the left edge. The smallest sizes fasten with snaps, and get none.
fn buttonholes(edit b: Builder, count: Int, spacing: Int) {
  b.push(69)
  b.load(size_cell)
  b.ops([:less])
  b.when((edit then) => {
    edge(edit then, 20, 0)
    then.repeat(count, (edit body) => {
      edge(edit body, 0, spacing)
      body.ops([:lower])
      notch(edit body, 16, 0)
      body.ops([:raise])
    })

    return_to_corner(edit then)
  })
}
