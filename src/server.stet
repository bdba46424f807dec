// What the server says to each request. It does no input or output of its own.
import ./wire { Reply, Request }

pub data Server { page_count: u16, width: u16, height: u16 }

pub fn Server.handle(self, request: Request) -> Reply {
  match request {
    :open(page) if 1 <= page <= @page_count => :opened(@page_count, @width, @height)
    :open(_) => :refused(:no_such_page)
  }
}
