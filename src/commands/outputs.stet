// What a search, a suggestion or a rerun hands back to main.
import ../fit { Fit }

// The text to print, the fit that the exit code goes by, and any recipe to save.
pub data Output { text: Text, fit: Fit, recipe_text: Text? = none }
