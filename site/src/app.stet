import ./theater { Theater }

view Page() {
  <div class="house dark">
    <header class="marquee">
      <h1>"The Face " <em>"in the"</em> " Fans"</h1>
    </header>
    <main><Theater/></main>
  </div>
}
