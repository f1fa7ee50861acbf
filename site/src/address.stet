// What the page's address asks for. Changing it adds no step to the Back button.
import router
import ./link { Link }
import ./puzzle { ShowNumber }

pub fn linked_show() -> ShowNumber? { ShowNumber.of(try router.query("show")?.to_int()) }

pub fn linked_view() -> Link? { Link.read(try linked_show(), name => router.query(name)) }

pub fn use_plain_link(show: ShowNumber) { router.replace("?show={show}") }

pub fn forget_show() {
  if linked_show() is not none { router.replace("?") }
}
