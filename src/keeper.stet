// Keeps the diary for one game. Each dig that's entered is either saved, or known to be lost.
import ./diary { Diary, Outcome, Site, Standing }
import ./diary_file { Trouble }

// Whether the file has every dig that was entered. Once there's trouble, the file is left alone.
type Saving =
  | up_to_date
  | due(Site, Outcome)    // This dig has just been entered, and `save` comes next.
  | unavailable(Trouble)  // No dig has been entered, but none could be saved.
  | losing_digs(Trouble)  // A dig has been entered, and will be lost when the game ends.

pub type Keeper {
  // Frozen, since the whole App is copied at every key and beat.
  pub readonly diary: Frozen<Diary> = Frozen.of(Diary.new()),
  // How the last dig that was entered compares with the earlier ones at its site.
  pub readonly last_standing: Standing? = none,
  saving: Saving = :up_to_date,
}
  // Trouble lasts for the rest of the game.
  claim every method {
    if (old self).trouble() is some(trouble) { @trouble() == trouble }
  }

pub fn Keeper.new() -> Keeper { Keeper {} }

// Reads the diary. There's no path if there's no home folder and the player named no file.
pub fn Keeper.open(path: Path?) -> Keeper {
  var keeper = Keeper.new()
  {
    file = path else fail Trouble.no_home
    keeper.diary = Frozen.of(diary_file.load(file))
    diary_file.check_writable(file)
  } catch trouble {
    keeper.saving = :unavailable(trouble)
  }

  keeper
}

// Returns why the diary isn't being saved, whether or not that has cost a dig.
pub fn Keeper.trouble(self) -> Trouble? {
  match @saving {
    :up_to_date | :due(_, _) => none
    :unavailable(trouble) | :losing_digs(trouble) => trouble
  }
}

// Returns why a dig that was entered isn't in the file, if there's such a dig.
pub fn Keeper.cause_of_loss(self) -> Trouble? {
  if @saving is :losing_digs(trouble) { trouble } else { none }
}

spec fn Keeper.has_unsaved_dig(self) -> Bool { @saving is :due(_, _) | :losing_digs(_) }

pub fn Keeper.enter(edit self, site: Site, outcome: Outcome) {
  claim @has_unsaved_dig() and @trouble() == (old self).trouble()

  @last_standing = @diary.edit_value(diary => diary.enter(site, outcome))
  @saving = if @trouble() is some(trouble) { :losing_digs(trouble) } else { :due(site, outcome) }
}

// Saves the dig that has just been entered, if there is one, even after a signal to stop.
pub fn Keeper.save(edit self, path: Path?) {
  // A dig only counts as saved once it's in the file. Otherwise there's a reason to give the
  // player.
  claim @has_unsaved_dig()
    == if diary_file.save returned _ { false } else { (old self).has_unsaved_dig() }
  claim @has_unsaved_dig() == (@cause_of_loss() is not none)

  claim if (old self).trouble() is not none { diary_file.save never called }

  :due(site, outcome) = @saving else return
  {
    file = path else fail Trouble.no_home

    // Another game may have added to the file, and beaten this one's best.
    (diary, standing) = as_cleanup(() => diary_file.save(file, site, outcome))
    self = Keeper { diary: Frozen.of(diary), last_standing: standing, saving: :up_to_date }
  } catch trouble {
    @saving = :losing_digs(trouble)
  }
}
