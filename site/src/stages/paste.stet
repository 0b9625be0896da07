// The first stage, where each version's export and skip rules come in.
import icons { Icon }
import widgets/dialog
import widgets/tabs
import ../navigation
import ../parts/notices
import ../sample/sample
import ../survey/project { Project }
import ../survey/versions { Reading, Version }
import ../workspace
import ./paste_export { ExportPanel }
import ./paste_rules { RulesPanel }

pub view Paste() {
  live open = workspace.versions.find_where(it => it.id == navigation.open_version) else 0

  version = workspace.versions.get(@open) else return

  <header>
    <hgroup>
      <h1>"Paste the exports"</h1>
      <p>"Give each version of the questionnaire its own export, and its own skip rules."</p>
    </hgroup>
    <button class="ghost" on.click={notices.start_over(sample.example())}>
      "Load the example"
    </button>
    <button class="ghost" on.click={notices.start_over(Project.blank())}>"Clear everything"</button>
  </header>
  <div class="versions">
    <tabs.Tabs
      id="versions"
      aria-label="Versions"
      items={workspace.versions.map(it => it.id)}
      selected={version.id}
      on.select={navigation.show_version(value)}
    >
      view label(id) { <TabLabel id={id}/> }
    </tabs.Tabs>
    <button class="ghost" on.click={navigation.show_version(workspace.add_version())}>
      <Icon name={icons.plus}/>"Add a version"
    </button>
  </div>
  <tabs.Panel id="versions">
    <Editor
      key="{workspace.generation} {version.id}"
      version={version}
      reading={workspace.readings[@open]}
    />
  </tabs.Panel>
}

view TabLabel(id: Int) {
  at = workspace.versions.find_where(it => it.id == id) else return

  {workspace.versions[at].title()}
  if workspace.readings[at].has_mistake() { <span class="badge danger">"to mend"</span> }
}

view Editor(version: Version, reading: Reading) {
  action remove() {
    skip if running

    id = version.id
    count = workspace.findings.count(it => it.about.version_id == id)
    question = if count == 0 {
      "Remove {version.title()}, with its export and rules?"
    } else {
      "Remove {version.title()}, with its export, rules and {count.with_noun("finding", "findings")}?"
    }

    if (version.is_empty() and count == 0)
        or await dialog.confirm(question, accept: "Remove", is_destructive: true) {
      workspace.remove_version(id)
    }
  }

  <div class="stack">
    <div class="panels">
      <ExportPanel version={version} reading={reading}/>
      <RulesPanel version={version} reading={reading}/>
    </div>
    <div class="row naming">
      <label>
        "Name of this version"
        <input value={version.name} on.input={workspace.rename_version(version, value)}/>
      </label>
      <button class="ghost end" on.click={remove()}>
        <Icon name={icons.trash}/>"Remove this version"
      </button>
    </div>
  </div>
}
