// Makes the placements that lie ahead of a walk in bulk, a space at a time, so that the walk can
// pass over those that come to a dead end.
import ./batch { Batch, Deal }
import ./forecast { Forecast }
import ./lookups { Lookups, Words, max_word_bytes }
import ./pieces { Face, Pieces }
import ./rows { row, width }
import ./schedule { Run, Schedule, Stage, carried_columns }
import ./screens { Screens }
import ./tally { Block, Layer, Route }

// What a survey costs, in the time of a walk's steps.
const steps_per_layer = 16
const positions_per_step = 12

// The tables that a survey reads, besides the walk's own.
pub data Atlas { schedule: read Schedule, lookups: Lookups, screens: Screens? }

// Returns none if the set's colors don't fit the tables.
pub fn Atlas.of(schedule: Schedule, pieces: Pieces, sides: Size) -> Atlas? {
  from schedule
  proved require 3 <= sides <= 4

  lookups = try Lookups.of(pieces, sides)
  screens = Screens.of(schedule.corners, pieces, lookups, sides)
  Atlas { schedule, lookups, screens }
}

// This is empty for a stage that isn't screened.
fn Atlas.screen(self, stage: Stage) -> [Words] {
  if @screens is some(screens) and stage.screening is some(screening) {
    screens.get(screening.corner)
  } else {
    []
  }
}

// Returns a piece's bit in a word of the candidates for any space but the first.
pub inline fn Atlas.bit(self, piece: Size, space: Size) -> u8 {
  @lookups.bits[piece][@schedule.stages[space - 1].first.side]
}

// Says whether surveys screen out a candidate for the space that follows some faces.
pub inline fn Atlas.is_barren(self, pieces: Pieces, piece: Size, placed: [Face]) -> Bool {
  screens = @screens else return false
  stage = @schedule.stages.get(placed.size - 1) else return false
  screening = stage.screening else return false
  color = pieces.faces[piece][stage.first.side]
  word = @lookups.word_starts.get(color) + placed[screening.space][screening.side]
  not screens.keeps(screening.corner, word, @bit(piece, placed.size))
}

// What a walk has placed or has yet to try: the pieces for the first space, and a word of them for
// each later space that it has reached.
pub data Outlook { first_pieces: List<Int>, words: List<u32> }

// The memory for one survey after another.
pub type Surveyor {
  layers: List<Layer>,
  depth: Size = 0,  // How many of the layers the survey has filled.
  forecast: Forecast,
  roots: Batch,
  next_roots: Batch,
  layouts: Batch,
  children: Batch,
  unused: Batch,  // For each root, the word of unused pieces that have the color it needs.
  deal: Box<Deal>,
}

pub fn Surveyor.new(schedule: Schedule) -> Surveyor {
  var layers: List<Layer> = [Layer { is_space: true }]
  var root_colors = 4, carried = 0
  for run in schedule.runs {
    layers.push(Layer { is_space: false })
    layers.grow_by(run.stages.size, Layer { is_space: true })
    root_colors = max(root_colors, run.kept.size + run.added.size)
    for stage in run.stages { carried = max(carried, stage.carried.size) }
  }

  Surveyor {
    layers,
    forecast: Forecast.new(schedule.runs.size),
    roots: Batch.new(schedule.tile_bytes + root_colors),
    next_roots: Batch.new(schedule.tile_bytes + root_colors),
    layouts: Batch.new(carried_columns + carried),
    children: Batch.new(carried_columns + carried),
    unused: Batch.new(max_word_bytes),
    deal: Deal.new(),
  }
}

// Tries to cover a walk's next `aim` placements, and returns roughly how many steps a walk could
// have taken in the time.
pub fn Surveyor.survey(
  edit self,
  atlas: Atlas,
  pieces: Pieces,
  outlook: Outlook,
  aim: Size,
) -> Int {
  schedule = atlas.schedule
  first_pieces = outlook.first_pieces.first_items(@forecast.roots_for(0, aim, 0.0))
  @plant(schedule.tile_bytes, pieces, first_pieces)

  // Of the placements that have been made, about `spent` lie before the last of the roots.
  var spent = 0.0
  for number, run in schedule.runs {
    have = @roots.size
    if have == 0 { break }
    count = min(@forecast.roots_for(number, aim, spent / F64(have)), have)
    chunk = @forecast.chunk(number)
    match atlas.lookups.word_bytes {
      1 => @cover<1>(run, atlas, pieces, outlook, count, chunk)
      2 => @cover<2>(run, atlas, pieces, outlook, count, chunk)
      3 => @cover<3>(run, atlas, pieces, outlook, count, chunk)
      else => @cover<4>(run, atlas, pieces, outlook, count, chunk)
    }

    layers = @layers[@depth..][..run.stages.size + 1]
    covered = layers[0].expanded
    placements = layers[1..].sum(layer => layer.live) + layers.sum(layer => layer.barren)
    @depth += run.stages.size + 1
    @forecast.observe(number, covered, placements, @roots.size)
    spent = spent * F64(covered) / F64(have) + F64(placements)
  }

  @forecast.update()
  @layers[..@depth].sum(layer => steps_per_layer + layer.size / positions_per_step)
}

// Returns the way through the latest survey, as far as it went or to `most` placements.
pub fn Surveyor.route(self, most: Size) -> Route { tally.route(@layers[..@depth], most) }

// Makes a root of each piece for the first space.
fn Surveyor.plant(edit self, tile_bytes: Size, pieces: Pieces, first_pieces: [Int]) {
  count = first_pieces.size
  @roots.need_columns(tile_bytes + 4)
  @roots.size = count
  for edit bitset in @roots.columns[..tile_bytes] { bitset[..count].fill(255) }
  for side in 0..4 {
    for root, piece in first_pieces {
      @roots.columns[tile_bytes + side][root] = u8(pieces.faces[piece][side])
    }
  }

  for root, piece in first_pieces {
    tile = pieces.placements[piece].tile
    @roots.columns[tile / 8][root] = ~(u8(1) << (tile % 8))
  }

  edit layer = @layers[0]
  layer.clear()
  _ = layer.grow(count, has_barren: false)
  (layer.live, layer.expanded) = (count, count)
  for at in 0..count by width {
    layer.blocks[at / width] = Block {
      live: u64.max_value(),
      live_before: u32(at),
      first_child: u32(at),
    }

    layer.ends[at / width] = row(k => u8(k + 1))
  }

  @depth = 1
}

// Takes the first `count` roots through a run, a chunk at a time so that the layouts stay in the
// cache.
fn Surveyor.cover<bytes>(
  edit self,
  run: Run,
  atlas: Atlas,
  pieces: Pieces,
  outlook: Outlook,
  count: Size,
  chunk: Size,
) {
  lookups = atlas.lookups
  tile_bytes = atlas.schedule.tile_bytes
  columns = tile_bytes + run.kept.size + run.added.size
  edit layers = @layers[@depth..][..run.stages.size + 1]
  for edit layer in layers { layer.clear() }
  @next_roots.need_columns(columns)
  @layouts.need_columns(carried_columns)
  @unused.need_columns(bytes)
  var from = 0, has_room = true
  while has_room and from < count {
    to = min(from + chunk, count)
    @layouts.start(@roots, from, to, run.turns)
    for i, stage in run.stages {
      if stage.is_filtered and @layouts.size > 0 {
        @roots.find_unused(from, to, stage.first.color.column, lookups, edit @unused)
      }

      first_candidates = if from == 0 { outlook.words.get(stage.space - 1) } else { none }
      first_child = layers[i + 1].size
      edit layer = layers[i]
      @layouts.find_candidates<bytes>(
        stage,
        lookups,
        @roots,
        @unused,
        atlas.screen(stage),
        first_candidates,
        edit layer,
      )
      @children.need_columns(carried_columns + stage.carried.size)
      @deal.value.plan(@layouts, edit @children, edit layer, first_child)
      if layer.expanded < layer.size { has_room = false }
      @deal.value.spread<bytes>(stage, @layouts, edit @children)
      swap(edit @layouts, edit @children)
      @layouts.place<bytes>(stage, lookups, pieces.twins, @roots, tile_bytes)
    }

    edit last = layers[run.stages.size]
    if not @layouts.finish(run, @roots, tile_bytes, edit @next_roots, edit last) {
      has_room = false
    }

    from = to
  }

  layers[0].expanded = min(layers[0].expanded, count)

  // A full board is left for the walk to come to.
  if run.stages[run.stages.size - 1].space == atlas.schedule.stages.size {
    layers[run.stages.size].stop_at_first_layout()
  }

  swap(edit @roots, edit @next_roots)
  @roots.use_tiles(tile_bytes, columns - run.stages.size, run.stages.size)
}
