// The state of play.
import ./rules/season { Season }

pub var season = Season(11)
