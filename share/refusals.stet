// What both the server and the page may have to say.

pub const not_listed = "That organization isn't listed yet. If you've just added it, try again."
