import ./sky { Sky }

view Page() {
  <main>
    <div class="stage"><Sky/></div>
  </main>
}
