// An invented argument, for trying the page.
const argument: Str = embed "argument.txt"
const side_reply: Str = embed "side_reply.txt"

pub fn pastes() -> List<Text> { [argument, side_reply] }
