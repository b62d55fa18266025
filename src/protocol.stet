// The messages on the wire, each of which is one line of JSON. README.md describes them.
import json { Json }
import ./roster { Role }
import ./values { Body, NoticeId, Title }

// ## Requests

// A connection begins with this, and goes on with Requests.
pub type Greeting = sign_in(Credentials)
pub Greeting is Json { tag = :member("op") }

pub data Credentials { token: Text }

pub type Request = post(Post)
pub Request is Json { tag = :member("op") }

pub data Post { title: Title, body: Body, deadline: Moment }

// ## Replies

pub type Reply = welcome(Welcome) | posted(NoticeRef) | error(Problem)
pub Reply is Json { tag = :member("reply") }

pub data Welcome { name: Text, role: Role }
pub data NoticeRef { notice: NoticeId }
pub data Problem { code: Text, message: Text }

pub fn problem(code: Str, message: Str) -> Reply { :error(Problem { code, message }) }
