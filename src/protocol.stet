// The messages on the wire, each of which is one line of JSON. README.md describes them.
import json { Json }
import ./values { Body, NoticeId, Title }

// ## Requests

pub type Request = post(Post)
pub Request is Json { tag = :member("op") }

pub data Post { title: Title, body: Body, deadline: Moment }

// ## Replies

pub type Reply = posted(NoticeRef) | error(Problem)
pub Reply is Json { tag = :member("reply") }

pub data NoticeRef { notice: NoticeId }
pub data Problem { code: Text, message: Text }

pub fn problem(code: Str, message: Str) -> Reply { :error(Problem { code, message }) }
