// The first screen.
import ../../src/account
import ./layout { Empty, Shell }

view HomeScreen() at "/" in Shell {
  live school = await Server.account.my_school()
  live is_coordinator = await Server.account.is_coordinator()

  <header>
    <hgroup>
      <h1>"Contests"</h1>
      if @school is some(name) { <p>"You answer for {name}."</p> }
    </hgroup>
  </header>
  if @school is none and not @is_coordinator {
    <Empty title="You don't have a school yet">
      <p>"Ask the district's coordinator to add you as your school's coach."</p>
    </Empty>
  } else {
    <Empty title="No contests yet"><p>"The district's contests will be listed here."</p></Empty>
  }
}
