// How levels and their verdicts look in replies.
import json { Json }
import ./board { Puzzle }
import ./replay { Frame, Status, Verdict }
import ./state { Level }

pub data VerdictView is Json { playable: Bool, won_early: Bool, status: Status, moves_played: Int }

pub fn VerdictView.new(verdict: Verdict, puzzle: Puzzle) -> VerdictView {
  VerdictView {
    playable: verdict.is_playable(),
    won_early: verdict.is_won_early(puzzle),
    status: verdict.status,
    moves_played: verdict.moves_played,
  }
}

pub data FrameView is Json { board: List<Text>, status: Status, chain_steps: Int }

pub fn FrameView.new(frame: Frame) -> FrameView {
  FrameView { board: frame.board.rows(), status: frame.status, chain_steps: frame.chain_steps }
}

pub data LevelView is Json {
  id: Text,
  title: Text,
  author: Text,
  grid: List<Text>,
  solution: Text,
  verdict: VerdictView,
}

pub fn LevelView.new(id: Str, level: Level) -> LevelView {
  LevelView {
    id,
    title: level.title,
    author: level.author,
    grid: level.puzzle.start.rows(),
    solution: board.format_moves(level.puzzle.solution),
    verdict: VerdictView(level.verdict, level.puzzle),
  }
}
