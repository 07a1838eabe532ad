import ./board { Board }

view Page() {
  <main class="dark">
    <header>
      <h1>"Make Both Sides " <em>"Twins"</em></h1>
      <p>
        "Join all the pieces into one shape whose halves mirror each other. There’s no outline to fill."
      </p>
    </header>
    <div class="table"><Board/></div>
  </main>
}
