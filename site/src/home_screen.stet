// The first screen.
import ./layout { Empty, Shell }

view HomeScreen() at "/" in Shell {
  <h1>"Contests"</h1>
  <Empty title="No contests yet"><p>"The district's contests will be listed here."</p></Empty>
}
