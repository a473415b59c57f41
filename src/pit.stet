// A gravel pit, and every way in which it can change.

pub type Name = Text where 1 <= it.char_count() <= 200

pub data Pit { name: Name }
