import ./views/equipment { Equipment }
import ./views/recipe_rows { RecipeRows }

view Page() {
  <main class="bakery light">
    <header class="masthead"><h1>"Two Bakers, " <em>"One Oven"</em></h1></header>
    <div class="booking-sheet">
      <RecipeRows baker={:blue}/>
      <Equipment/>
      <RecipeRows baker={:red}/>
    </div>
  </main>
}
