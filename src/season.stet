// One game, from its announcement to its last night.
pub type Title = Text where 1 <= it.size <= 200

pub data Season { title: Title }
