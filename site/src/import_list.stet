// The imports that have added looks to a bridge.
import locale
import ../../src/imports { ListedImport }

pub view ImportList(imports: List<ListedImport>) {
  <ol class="list imports">
    for listed in imports {
      <li>
        <div>
          "{listed.importer} imported {listed.look_count.with_noun("look", "looks")}"
          <small>{locale.date_time(listed.at)}</small>
        </div>
      </li>
    }
  </ol>
}
