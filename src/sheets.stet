// A sheet is one day's cards, numbered, in a single email.

import json { Json }

pub type CardLimit = Int where 1 <= it <= 500
pub type NewLimit = Int where 0 <= it <= 500

// The most cards that a sheet may have, and how many of those may be new.
pub data Limits { cards: CardLimit, new: NewLimit } where new <= cards

pub Limits is Json
