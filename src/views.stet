// How levels, their verdicts and searches look in replies.
import error
import json { Json }
import ./board { Puzzle }
import ./replay { Frame, judge, Status, Verdict, wins_at }
import ./solver { Finding }
import ./state { Level, State }

// Only this module can make one, so no route can word a verdict in its own way.
pub type VerdictView {
  pub readonly playable: Bool,
  pub readonly won_early: Bool,
  pub readonly status: Status,
  pub readonly moves_played: Int,
}

pub VerdictView is Json

// This spells out the two flags, so that a slip in a method of Verdict fails the proof.
pub spec fn VerdictView.shows(self, verdict: Verdict, puzzle: Puzzle) -> Bool {
  @status == verdict.status
    and @moves_played == verdict.moves_played
    and @playable == (verdict.status is :won and verdict.moves_played >= 1)
    and @won_early == (verdict.status is :won and verdict.moves_played < puzzle.solution.size)
}

pub fn VerdictView.new(verdict: Verdict, puzzle: Puzzle) -> VerdictView {
  claim result.shows(verdict, puzzle)

  VerdictView {
    playable: verdict.is_playable(),
    won_early: verdict.is_won_early(puzzle),
    status: verdict.status,
    moves_played: verdict.moves_played,
  }
}

pub data FrameView is Json { board: List<Text>, status: Status, chain_steps: Int }

pub spec fn FrameView.shows(self, frame: Frame) -> Bool {
  @status == frame.status and @chain_steps == frame.chain_steps and @board == frame.board.rows()
}

pub fn FrameView.new(frame: Frame) -> FrameView {
  claim result.shows(frame)

  FrameView { board: frame.board.rows(), status: frame.status, chain_steps: frame.chain_steps }
}

// `verdict` is left out only for a deleted level that hasn't been replayed.
pub data LevelView is Json {
  id: Text,
  title: Text,
  author: Text,
  grid: List<Text>,
  solution: Text,
  verdict: VerdictView?,
}

spec fn LevelView.describes(self, title: Str, author: Str, puzzle: Puzzle) -> Bool {
  @title == title
    and @author == author
    and @grid == puzzle.start.rows()
    and @solution == board.format_moves(puzzle.solution)
}

// It shows the level that's stored under its id, with that level's stored verdict.
pub spec fn LevelView.is_stored_in(self, state: State) -> Bool {
  state.levels.row(@id) is some(level)
    and @describes(level.title, level.author, level.puzzle)
    and @verdict is some(shown)
    and shown.shows(level.verdict, level.puzzle)
}

// It shows the deleted level that has its id, with the verdict that a replay would give now.
pub spec fn LevelView.is_deleted_in(self, state: State) -> Bool {
  state.deleted.row(@id) is some(kept)
    and @describes(kept.title, kept.author, kept.puzzle)
    and @verdict is some(shown)
    and shown.shows(judge(state.ruleset, kept.puzzle), kept.puzzle)
}

// It shows the deleted level that has its id, with no verdict.
pub spec fn LevelView.is_unjudged_in(self, state: State) -> Bool {
  state.deleted.row(@id) is some(kept)
    and @describes(kept.title, kept.author, kept.puzzle)
    and @verdict is none
}

pub fn LevelView.unjudged(id: Str, title: Str, author: Str, puzzle: Puzzle) -> LevelView {
  LevelView {
    id,
    title,
    author,
    grid: puzzle.start.rows(),
    solution: board.format_moves(puzzle.solution),
    verdict: none,
  }
}

pub fn LevelView.new(id: Str, level: Level) -> LevelView {
  LevelView {
    ..LevelView.unjudged(id, level.title, level.author, level.puzzle),
    verdict: VerdictView(level.verdict, level.puzzle),
  }
}

pub fn stored_level(state: State, id: Str) -> LevelView {
  claim succeeds == (state.levels.row(id) is not none)
  claim if succeeds { result.id == id and result.is_stored_in(state) }

  LevelView(id, error.found(state.levels.get(id)))
}

// What an author is told is true of the game, and not only of the store.
pub proof fn playable_in_a_reply_means_a_win(view: LevelView, state: State) {
  require state.is_up_to_date() and view.is_stored_in(state)
  claim state.levels.row(view.id) is some(level)
    and view.verdict is some(shown)
    and shown.playable == any n: Int { wins_at(state.ruleset, level.puzzle, n) }
}

pub type OutcomeName = solved | unsolvable | gave_up | already_won | unknown_tile
pub data RunawayView { moves: Text, status: Status }

pub data SearchView is Json {
  outcome: OutcomeName,
  solution: Text? = none,
  searched_moves: Int? = none,
  runaway: RunawayView? = none,
}

pub spec fn SearchView.shows(self, finding: Finding) -> Bool {
  shows_outcome = match (finding.outcome, @outcome, @solution, @searched_moves) {
    (:solved(moves), :solved, some(letters), none) => letters == board.format_moves(moves)
    (:gave_up(length), :gave_up, none, some(searched_moves)) => searched_moves == length
    (:unsolvable, :unsolvable, none, none) => true
    (:already_won, :already_won, none, none) => true
    (:unknown_tile, :unknown_tile, none, none) => true
    else => false
  }

  shows_outcome and match (finding.runaway, @runaway) {
    (some(first), some(shown)) =>
      shown.moves == board.format_moves(first.moves) and shown.status == first.status
    (none, none) => true
    else => false
  }
}

pub fn SearchView.new(finding: Finding) -> SearchView {
  claim result.shows(finding)

  runaway = finding.runaway.map(first => {
    RunawayView { moves: board.format_moves(first.moves), status: first.status }
  })

  match finding.outcome {
    :solved(moves) => SearchView { outcome: :solved, solution: board.format_moves(moves), runaway }
    :unsolvable => SearchView { outcome: :unsolvable, runaway }
    :gave_up(searched_moves) => SearchView { outcome: :gave_up, searched_moves, runaway }
    :already_won => SearchView { outcome: :already_won, runaway }
    :unknown_tile => SearchView { outcome: :unknown_tile, runaway }
  }
}
