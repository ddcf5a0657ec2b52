// What can be held. There's one of each.

pub type Thing = crown | mitre | purse | cake | trout | ladle | teapot | trumpet

pub fn Thing.title(self) -> Text { "the {@name}" }
