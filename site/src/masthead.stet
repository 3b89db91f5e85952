// The bar along the top.

pub view Masthead() {
  <header>
    <img src="/icon.svg" alt="" width="30" height="30"/>
    <h1>"Moor the Floating Islands"</h1>
  </header>
}
