import ./home { Home }

view Page() {
  <div class="dark"><Home/></div>
}
