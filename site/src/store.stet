// The register as it's saved in this browser, and the plan for the show that's open.
import storage
import ./rules/register as registers { Register }
import ./rules/report as reports
import ./rules/show as shows { Show, ShowId }
import ./sample

live saved = storage.slot("wardrobe", sample.company(), area: :unsent)

pub live register: Register = @saved.value

// This is none while the register has no shows.
pub live show_id: ShowId? = @register.shows.keys().last()
pub live show: Show = if @show_id is some(id) { @register.shows[id] } else { Show { name: "" } }
pub live report = reports.report_on(@register, @show)
