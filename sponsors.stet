// Shares a game's stoppages among scoreboard sponsors. This is all that another program can import.
// Describe a Season, and make a Book of it.
pub module

import ./src/book
import ./src/cues
import ./src/season

// What the crew supplies.
pub type Season = season.Season
pub type Stoppage = season.Stoppage
pub type Contract = season.Contract
pub type Announcement = season.Announcement
pub type HouseSpot = season.HouseSpot

// The book, and what it reports.
pub type Book = book.Book
pub type Phase = book.Phase
pub type Cue = cues.Cue
pub type Item = cues.Item
pub type Playback = book.Playback
pub type Showing = book.Showing
pub type Missed = book.Missed
pub type Makeup = book.Makeup
pub type Shortfall = book.Shortfall

// Why a season or a call is refused.
pub type Mistake = season.Mistake
pub type Refusal = book.Refusal

// The ranges of their fields and arguments.
pub type Name = season.Name
pub type Seconds = season.Seconds
pub type Elapsed = book.Elapsed
pub type Count = season.Count
pub type Game = season.Game
pub type Limit = season.Limit
pub type Lead = season.Lead
